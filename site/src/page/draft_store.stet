// The draft of the room that she's building. The browser keeps it between visits.
import storage
import ../world/draft { Draft }
import ./game
import ./picks
import ./work

live saved = storage.slot("draft", Draft {}, on.outside_change: begin_again())

pub live draft = @saved.value
pub live design = @draft.design()

pub fn revise<Reply: Owned>(change: pure fn(edit Draft) -> Reply) -> Reply {
  // It saves the draft and nothing else, so no room that she has played is touched.
  claim never uses Storage.set except [save_draft]

  before = copy @draft
  reply = save_draft(change)

  // Saving first takes in another tab's draft and puts her in its room, and her change may then
  // bring the draft back to what it was.
  if @draft != before or game.level != @design.level() { begin_again() }
  reply
}

// Keep this function, for the guards on storage in app.stet.
fn save_draft<Reply: Owned>(change: pure fn(edit Draft) -> Reply) -> Reply {
  work.save(@saved, change)
}

// Every change to the draft comes through here, so the room that she's in is always the draft's.
// The wall that she had picked, and the doorway that she stood in, may both have gone.
fn begin_again() {
  if game.place != :workshop { return }
  picks.drop()
  game.enter_workshop(@design)
}
