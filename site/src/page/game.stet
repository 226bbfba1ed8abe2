// Where she is, and what she's doing there. The browser keeps each puzzle's paint between visits.
import json { Json }
import storage
import ../draw/scenery { Scenery }
import ../rules/floor { Point }
import ../world/design { Design }
import ../world/paint { Paint, Pigment, Splash }
import ../world/place { Place }
import ../world/puzzle { Puzzle }
import ../world/room_code { number_for }
import ../world/visit { Steering, Visit }
import ./progress
import ./room_store
import ./work

data SavedSplash { pigment: Pigment, x: F64, y: F64 }
data SavedPaint { rooms: Map<Int, List<SavedSplash>> = Map() }
SavedPaint is Json

live saved = storage.slot("paint", SavedPaint {}, on.outside_change: take_in_saved_paint())

pub var place = Place.puzzle(progress.opening_puzzle())
pub var level = progress.opening_puzzle().level()
pub var visit = Visit(@level, paint: saved_paint(progress.opening_puzzle()))
pub live scenery = Scenery(@level)

// Whether she has found out how to get about.
pub var has_moved = false

pub fn enter(puzzle: Puzzle) {
  @place = :puzzle(puzzle)
  @level = puzzle.level()
  @visit = Visit(@level, paint: saved_paint(puzzle))
}

// `design` is the room that her draft makes.
pub fn enter_workshop(design: Design) {
  @place = :workshop
  @level = design.level()
  @visit = Visit(@level)
}

pub fn start_over() {
  @visit = Visit(@level)
  if @place is :puzzle(puzzle) { save_paint(puzzle) }
}

pub fn advance(seconds: F64, steering: Steering) {
  @visit.advance(seconds, steering)
  if (@visit.pose().position - @level.start).length() > 1.0 { @has_moved = true }
}

pub fn nudge(turn: F64, forward: F64) { @visit.nudge(turn, forward) }
pub fn head_for(goal: Point) { @visit.head_for(goal) }
pub fn call_off_errand() { @visit.call_off_errand() }
pub fn wave() { @visit.wave() }

pub fn throw_paint() {
  @visit.throw_paint()
  if @place is :puzzle(puzzle) { save_paint(puzzle) }
}

fn save_paint(puzzle: Puzzle) {
  number = puzzle.number()
  splashes = @visit.paint.splashes.map(splash => {
    Point { x, y } = splash.position
    SavedSplash { pigment: splash.pigment, x, y }
  })

  work.save(@saved, it => it.rooms[number] = copy splashes)
  room_store.keep_listed(puzzle)
}

pub fn forget(design: Design) {
  number = number_for(design)
  work.save(@saved, it => _ = it.rooms.swap_remove(number))
}

fn saved_paint(puzzle: Puzzle) -> Paint {
  splashes = @saved.value.rooms.get(puzzle.number()) else return Paint()
  Paint.restored(splashes.map(splash => {
    SavedSplash { pigment, x, y } = splash
    Splash { pigment, position: Point { x, y } }
  }))
}

// Without this, her next throw would save over what she threw in another tab.
fn take_in_saved_paint() {
  if @place is :puzzle(puzzle) { @visit.paint = saved_paint(puzzle) }
}
