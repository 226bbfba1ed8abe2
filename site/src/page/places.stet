// Takes her from place to place, and keeps the page's address in step. A new room's address is its
// link, so a reload stays in it. The workshop has an address too, and the nine have none.
import browser
import router
import widgets/dialog
import ../world/design { Design }
import ../world/puzzle { Puzzle }
import ../world/room_code { code_for, design_for, number_for }
import ../world/surprise { Difficulty, Luck, draw }
import ./answers
import ./draft_store
import ./game
import ./picks
import ./progress
import ./room_store

// Whether she has just come by a damaged link.
pub var is_link_damaged = false

pub fn link_to(design: Design) -> Text { "{window.origin}/#room={code_for(design)}" }

pub fn go_to(puzzle: Puzzle) {
  game.enter(puzzle)
  arrive()
  match puzzle {
    :one_of_nine(_) => if router.fragment() != "" { router.replace("/") }
    :new_room(design) => {
      room_store.put_first(design)
      router.replace("/#room={code_for(design)}")
    }
  }
}

pub action go_to_surprise(difficulty: Difficulty) {
  skip if running

  await until not room_store.is_loading
  played = Set.of(room_store.designs.map(design => number_for(design)))
  luck = Luck { floor: u32(Random.below(1 << 32)), room: u32(Random.below(1 << 32)) }
  go_to(:new_room(draw(difficulty, played, game.place.number(), luck)))
}

pub fn go_to_workshop() {
  game.enter_workshop(draft_store.design)
  arrive()
  router.replace("/#workshop")
}

// What she was in the middle of, or was being told, stays behind.
fn arrive() {
  picks.drop()
  @is_link_damaged = false

  // On a phone, she may have scrolled down from the view.
  Window.scroll("html", 0, 0)
}

pub action ask_to_remove(design: Design) {
  skip if running

  detail =
    "Its tapes, its paint and its solved mark will be forgotten. Its link will still open it."
  if await dialog.confirm(
    "Remove this room?",
    detail,
    accept: "Remove",
    decline: "Keep it",
    is_destructive: true,
  ) {
    remove_room(design)
  }
}

fn remove_room(design: Design) {
  // If she stayed in it, a reload would list it again.
  if game.place.number() == number_for(design) { go_to(progress.opening_puzzle()) }
  answers.forget(design)
  game.forget(design)
  progress.forget(design)
  room_store.forget(design)
}

pub fn dismiss_damage() { @is_link_damaged = false }

// A link that's pasted into an open tab changes only the fragment, and doesn't load the page.
task follow_address {
  restart on router.fragment()

  if router.fragment() == "workshop" {
    if game.place != :workshop { go_to_workshop() }
    return
  }

  code = router.fragment().strip_prefix("room=") else {
    if game.place is not :puzzle(:one_of_nine(_)) { go_to(progress.opening_puzzle()) }
    return
  }

  if game.place is :puzzle(:new_room(current)) and code_for(current) == code { return }
  design = design_for(code) else {
    go_to(progress.opening_puzzle())
    @is_link_damaged = true
    return
  }

  go_to(:new_room(design))
}
