// Which room she's in, and what she's doing there.
import ../draw/scenery { Scenery }
import ../rules/floor { Point }
import ../world/levels { levels }
import ../world/visit { Steering, Visit }
import ./progress

pub var level_index = progress.unsolved_from(0) else 0
pub var visit = Visit(levels[@level_index])

// Whether she has found out how to get about.
pub var has_moved = false

pub live level = levels[@level_index]
pub live scenery = Scenery(@level)

pub fn enter(index: Int) {
  @level_index = index
  @visit = Visit(levels[index])
}

pub fn advance(seconds: F64, steering: Steering) {
  @visit.advance(seconds, steering)
  if (@visit.pose().position - @level.start).length() > 1.0 { @has_moved = true }
}

pub fn nudge(turn: F64, forward: F64) { @visit.nudge(turn, forward) }
pub fn head_for(place: Point) { @visit.head_for(place) }
pub fn wave() { @visit.wave() }
pub fn throw_paint() { @visit.throw_paint() }
