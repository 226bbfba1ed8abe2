// Which room she's in, and what she's doing there. The browser keeps her paint between visits.
import json { Json }
import storage
import ../draw/scenery { Scenery }
import ../rules/floor { Point }
import ../world/design { Design }
import ../world/level { Level }
import ../world/paint { Paint, Pigment, Splash }
import ../world/puzzle { Puzzle }
import ../world/room_code { number_for }
import ../world/visit { Steering, Visit }
import ./my_rooms
import ./progress
import ./work
import ./workshop

data SavedSplash { pigment: Pigment, x: F64, y: F64 }
data SavedPaint { rooms: Map<Int, List<SavedSplash>> = Map() }
SavedPaint is Json

live saved = storage.slot("paint", SavedPaint {}, on.outside_change: take_in_saved_paint())

// It's none in the workshop, which has nothing to solve and keeps no paint.
pub var puzzle: Puzzle? = progress.opening_room()
pub var visit = Visit(level_of(@puzzle), paint: saved_paint(@puzzle))

// Whether she has found out how to get about.
pub var has_moved = false

pub live level = level_of(@puzzle)
pub live scenery = Scenery(@level)

fn level_of(place: Puzzle?) -> Level { place?.level() else workshop.design.level() }

pub fn enter(next: Puzzle?) {
  @puzzle = next
  @visit = Visit(@level, paint: saved_paint(next))
}

pub fn start_over() {
  @visit = Visit(@level)
  save_paint()
}

pub fn advance(seconds: F64, steering: Steering) {
  @visit.advance(seconds, steering)
  if (@visit.pose().position - @level.start).length() > 1.0 { @has_moved = true }
}

pub fn nudge(turn: F64, forward: F64) { @visit.nudge(turn, forward) }
pub fn head_for(place: Point) { @visit.head_for(place) }
pub fn call_off_errand() { @visit.call_off_errand() }
pub fn wave() { @visit.wave() }

pub fn throw_paint() {
  @visit.throw_paint()
  save_paint()
}

fn save_paint() {
  played = @puzzle else return
  room = played.number()
  splashes = @visit.paint.splashes.map(splash => {
    Point { x, y } = splash.position
    SavedSplash { pigment: splash.pigment, x, y }
  })

  work.save(@saved, it => it.rooms[room] = copy splashes)
  my_rooms.keep_listed(played)
}

pub fn forget(design: Design) {
  room = number_for(design)
  work.save(@saved, it => _ = it.rooms.swap_remove(room))
}

fn saved_paint(place: Puzzle?) -> Paint {
  room = place else return Paint()
  splashes = @saved.value.rooms.get(room.number()) else return Paint()
  Paint.restored(splashes.map(splash => {
    SavedSplash { pigment, x, y } = splash
    Splash { pigment, position: Point { x, y } }
  }))
}

// Without this, her next throw would save over what she threw in another tab.
fn take_in_saved_paint() {
  if @puzzle is not none { @visit.paint = saved_paint(@puzzle) }
}
