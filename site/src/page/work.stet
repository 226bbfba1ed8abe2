// Her tapes, her paint and the draft are saved through here, for the guards on storage in app.stet.
import json { Json }
import storage

pub fn save<Work: Json + Copy + Owned, Reply: Owned>(
  slot: storage.slot<Work>,
  change: pure fn(edit Work) -> Reply,
) -> Reply {
  slot.change(change)
}
