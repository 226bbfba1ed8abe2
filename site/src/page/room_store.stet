// The new rooms that she has played. Each has a record of its own, under its code, so that two tabs
// which open links at the same moment can't save over each other's.
import json { Json }
import storage
import ../world/design { Design }
import ../world/puzzle { Puzzle }
import ../world/room_code { code_for, design_for }

// It's in milliseconds since 1970, and is pushed later if the clock would put it out of order.
data Opening { at: Int }
Opening is Json

live saved = storage.records<Opening>("rooms")

pub live is_loading = @saved.is_loading

// The one that she opened last comes first.
pub live designs = @saved.all
  .map((code, opening) => (opening.at, code))
  .sorted()
  .reversed()
  .filter_map(((_, code)) => design_for(code))

pub action put_first(design: Design) {
  queue if running

  await until not @saved.is_loading
  latest = @saved.all.map((_, opening) => opening.at).max() else 0
  @saved.set(code_for(design), Opening { at: max(Clock.now().ms(), latest + 1) })
}

// Another tab may have removed the room that she's playing in.
pub fn keep_listed(puzzle: Puzzle) {
  if puzzle is :new_room(design) and not @saved.all.has(code_for(design)) { put_first(design) }
}

pub fn forget(design: Design) { @saved.remove(code_for(design)) }
