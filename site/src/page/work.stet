// Her tapes and paint are saved through here. It can write only to the slot that it's given, which
// lets the claims in app.stet keep everything but `mark_solved` away from the solved rooms.
import json { Json }
import storage

pub fn save<Work: Json + Copy + Owned, Reply: Owned>(
  slot: storage.slot<Work>,
  change: pure fn(edit Work) -> Reply,
) -> Reply {
  slot.change(change)
}
