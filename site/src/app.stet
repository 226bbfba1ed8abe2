// Lays out the page, and sends each key and button to the part that it's for.
import icons { Icon }
import storage
import widgets/dialog
import widgets/shortcuts
import widgets/toasts
import widgets/tooltips
import ./page/answers
import ./page/game
import ./page/help { Help }
import ./page/keys { Command }
import ./page/my_rooms { MyRooms }
import ./page/notebook { Notebook }
import ./page/picks
import ./page/places
import ./page/progress
import ./page/room_store
import ./page/room_view { RoomView }
import ./page/surprise_me { SurpriseMe }
import ./page/verdict { DraftModel, Verdict }
import ./page/work
import ./page/workshop { Workshop }
import ./rules/answer { Answer }
import ./world/level { Level }
import ./world/levels { levels }
import ./world/place { Place }
import ./world/puzzle { Puzzle }

// The guards on storage. A claim can't see which key a slot writes to, but it can see which
// functions a save goes through. So three one-line functions are there just for claims to name:
//
// - `work.save` saves her tapes, her paint and the draft. It can write only to the slot that it's
//   given, and package.stet bars progress.stet from it, so it's never given the solved rooms.
// - `progress.nothing_solved` has to be called to open a slot on the solved rooms. It's private, so
//   no other file can open a second one.
// - `draft_store.save_draft` is the only save that `draft_store.revise` may make. If that claim
//   allowed `work.save` itself, a change to the draft could also save over tapes or paint.
//
// That leaves two writers of the solved rooms. `progress.mark_solved` has to be shown a right
// answer, and `progress.forget` only takes a mark away. My rooms is kept in files, and not in a
// slot.
claim never uses Storage.set except [
  progress.mark_solved,
  progress.forget,
  work.save,
  Storage.set_file,
]

claim before storage.slot(key) { key != "progress" or progress.nothing_solved called }
claim never uses progress.mark_solved except [fold]

// Nothing of a room is forgotten unless she has agreed to remove it.
claim before places.remove_room(_) { dialog.confirm returned true }
claim never uses answers.forget except [places.remove_room]
claim never uses game.forget except [places.remove_room]
claim never uses progress.forget except [places.remove_room]
claim never uses room_store.forget except [places.remove_room]

// The dialogs that the masthead opens.
type Overlay = help | surprise_me | my_rooms

var overlay: Overlay? = none

data Fold { place: Place, level: Level, answer: Answer }

// What the open model is of. It's a copy, since another tab may change the tapes meanwhile.
var folded: Fold? = none

// Even with the model open, she may leave by a link or by Back.
task close_model_on_leaving {
  restart on game.place

  @folded = none
}

fn press(event: KeyEvent) {
  keys.press(event)
  command = keys.command_for(event) else return
  event.prevent_default()
  run(command)
}

fn run(command: Command) {
  match command {
    :throw_paint => game.throw_paint()
    :wave => game.wave()
    :drop_pick => picks.drop()
  }
}

// A dialog hides the room, and she shouldn't cross a seam unseen.
fn stand_still() {
  keys.release_all()
  game.call_off_errand()
}

fn fold() {
  stand_still()
  picks.drop()
  if game.place is :puzzle(puzzle) and answers.answer.is_right_for(puzzle.level().floor.room) {
    progress.mark_solved(puzzle, answers.answer)
  }

  // The workshop's plan has every wall open, but on its model a bare wall is solid.
  answer = Answer.restored(game.level.floor.room.walls, answers.answer.tapes)
  @folded = Fold { place: game.place, level: game.level, answer }
}

fn open(wanted: Overlay) {
  stand_still()
  @overlay = wanted
}

view Page() {
  <div class="game light" on.keydown={press(event)} on.keyup={keys.release(event)}>
    <header class="masthead">
      <h1>"The Back of Your Head"</h1>
      <RoomPicker/>
      <nav class="new-rooms" aria-label="New rooms">
        <button
          aria-current={if game.place == :workshop { "page" } else { none }}
          on.click={places.go_to_workshop()}
        >
          "Build a room"
        </button>
        <button on.click={open(:surprise_me)}>"Surprise me"</button>
        <button on.click={open(:my_rooms)}>"My rooms"</button>
      </nav>
      <button on.click={open(:help)}>"How to play"</button>
    </header>
    <main class="stage">
      <RoomView is_behind_dialog={@overlay is not none or @folded is not none}/>
      if not game.has_moved {
        <p class="coach">
          "Drag to look around, and click or tap to walk."<span>" Or use the arrow keys."</span>
        </p>
      }
      <Actions/>
      if places.is_link_damaged { <DamagedLink/> }
    </main>
    match game.place {
      :puzzle(puzzle) => <Notebook puzzle={puzzle} on.fold={fold()}/>
      :workshop => <Workshop on.fold={fold()}/>
    }
    <tooltips.Tooltips/>
    <toasts.ToastList/>
    <dialog.ConfirmDialog/>
    match @overlay {
      some(:help) => <Help on.close={@overlay = none}/>
      some(:surprise_me) => <SurpriseMe on.close={@overlay = none}/>
      some(:my_rooms) => <MyRooms on.close={@overlay = none}/>
      none => {}
    }
    if @folded is some(folded) and folded.answer.as_room() is some(model) {
      match folded.place {
        :puzzle(puzzle) => <Verdict
          puzzle={puzzle}
          level={folded.level}
          answer={folded.answer}
          model={model}
          on.close={@folded = none}
          on.go={
            @folded = none
            places.go_to(value)
          }
          on.surprise={
            @folded = none
            places.go_to_surprise(value)
          }
        />
        :workshop => <DraftModel
          level={folded.level}
          answer={folded.answer}
          model={model}
          on.close={@folded = none}
        />
      }
    }
  </div>
}

view DamagedLink() {
  <div class="damage" role="alert">
    <p>"That link is damaged, so its room can't be opened. Ask for it to be sent again."</p>
    <button class="ghost icon small" aria-label="Dismiss" on.click={places.dismiss_damage()}>
      <Icon name={icons.x}/>
    </button>
  </div>
}

view Actions() {
  <div class="actions">
    <button aria-label="Throw paint" on.click={run(:throw_paint)}>
      <span class="drop" style.background-color={game.visit.paint.next.color}></span>
      "Throw paint"<shortcuts.KeyCaps keys="f"/>
    </button>
    <button aria-label="Wave" on.click={run(:wave)}>
      <Icon name={icons.hand}/>"Wave"<shortcuts.KeyCaps keys="e"/>
    </button>
    <button
      aria-label="Start over"
      data-tip="Go back to the start, and wash off the paint"
      on.click={game.start_over()}
    >
      <Icon name={icons.rotate_ccw}/>
    </button>
  </div>
}

view RoomPicker() {
  <nav class="rooms" aria-label="Rooms">
    for index, level in levels key index {
      puzzle = Puzzle.one_of_nine(index)
      <button
        class.solved={progress.is_solved(puzzle)}
        data-tip={level.title}
        aria-label="Room {index + 1}{if progress.is_solved(puzzle) { ", solved" } else { "" }}"
        aria-current={if game.place == :puzzle(puzzle) { "step" } else { none }}
        on.click={places.go_to(puzzle)}
      >
        "{index + 1}"
      </button>
    }
  </nav>
}
