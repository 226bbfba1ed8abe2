// Lays out the page, and sends each key and button to the part that it's for.
import icons { Icon }
import storage
import widgets/shortcuts
import widgets/tooltips
import ./page/answers
import ./page/game
import ./page/help { Help }
import ./page/keys { Command }
import ./page/notebook { Notebook }
import ./page/progress
import ./page/room_view { RoomView }
import ./page/verdict { Verdict }
import ./page/work
import ./rules/answer { Answer }
import ./world/levels { levels }

// Only folding marks a room as solved, and mark_solved has to be shown a right answer.
claim never uses progress.mark_solved except [fold]

// Nothing goes round it. All else is saved to a slot by work.save, and only progress.stet can open
// the slot of solved rooms. It keeps that private, and package.stet bars it from work.save.
claim never uses Storage.set except [progress.mark_solved, work.save]
claim before storage.slot(key) { key != "progress" or progress.nothing_solved called }

var shows_help = false

// The answer whose model is open. It's a copy, since another tab may change the tapes meanwhile.
var folded: Answer? = none

fn press(event: KeyEvent) {
  keys.press(event)
  command = keys.command_for(event) else return
  event.prevent_default()
  run(command)
}

fn run(command: Command) {
  match command {
    :throw_paint => game.throw_paint()
    :wave => game.wave()
    :drop_pick => answers.drop_pick()
  }
}

fn go_to_room(index: Int) {
  answers.drop_pick()
  game.enter(index)
  @folded = none
}

// A dialog hides the room, and she shouldn't cross a seam unseen.
fn stand_still() {
  keys.release_all()
  game.call_off_errand()
}

fn fold() {
  stand_still()
  answers.drop_pick()
  if answers.answer.is_right_for(game.level.floor.room) {
    progress.mark_solved(game.level_index, answers.answer)
  }

  @folded = answers.answer
}

fn open_help() {
  stand_still()
  @shows_help = true
}

view Page() {
  <div class="game light" on.keydown={press(event)} on.keyup={keys.release(event)}>
    <header class="masthead">
      <h1>"The Back of Your Head"</h1>
      <RoomPicker/>
      <button on.click={open_help()}>"How to play"</button>
    </header>
    <main class="stage">
      <RoomView/>
      if not game.has_moved {
        <p class="coach">
          "Drag to look around, and click or tap to walk."<span>" Or use the arrow keys."</span>
        </p>
      }
      <Actions/>
    </main>
    <Notebook on.fold={fold()}/>
    <tooltips.Tooltips/>
    if @shows_help {
      <Help on.close={@shows_help = false}/>
    }
    if @folded is some(answer) and answer.as_room() is some(model) {
      <Verdict
        level={game.level}
        answer={answer}
        model={model}
        next_room={progress.unsolved_from(game.level_index)}
        on.close={@folded = none}
        on.go={go_to_room(value)}
      />
    }
  </div>
}

view Actions() {
  <div class="actions">
    <button aria-label="Throw paint" on.click={run(:throw_paint)}>
      <span class="drop" style.background-color={game.visit.paint.next.color}></span>
      "Throw paint"<shortcuts.KeyCaps keys="f"/>
    </button>
    <button aria-label="Wave" on.click={run(:wave)}>
      <Icon name={icons.hand}/>"Wave"<shortcuts.KeyCaps keys="e"/>
    </button>
    <button
      aria-label="Start over"
      data-tip="Go back to the start, and wash off the paint"
      on.click={game.start_over()}
    >
      <Icon name={icons.rotate_ccw}/>
    </button>
  </div>
}

view RoomPicker() {
  <nav class="rooms" aria-label="Rooms">
    for index, level in levels key index {
      <button
        class.solved={progress.is_solved(index)}
        data-tip={level.title}
        aria-label="Room {index + 1}{if progress.is_solved(index) { ", solved" } else { "" }}"
        aria-current={if index == game.level_index { "step" } else { none }}
        on.click={go_to_room(index)}
      >
        "{index + 1}"
      </button>
    }
  </nav>
}
