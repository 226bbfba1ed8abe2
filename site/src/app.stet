import icons { Icon }
import widgets/shortcuts
import ./page/game
import ./page/keys
import ./page/room_view { RoomView }
import ./world/levels { levels }

type Command = throw_paint | wave

const commands = [
  shortcuts.Command { id: Command.throw_paint, label: "Throw paint", keys: "f" },
  shortcuts.Command { id: Command.wave, label: "Wave", keys: "e" },
]

var listener = shortcuts.Listener()

fn press(event: KeyEvent) {
  keys.press(event)
  if not event.repeat and @listener.press(event, commands) is some(command) { run(command) }
}

fn run(command: Command) {
  match command {
    :throw_paint => game.throw_paint()
    :wave => game.wave()
  }
}

view Page() {
  <div class="game light" on.keydown={press(event)} on.keyup={keys.release(event)}>
    <header class="masthead">
      <h1>"The Back of Your Head"</h1>
      <RoomPicker/>
    </header>
    <main class="stage">
      <RoomView/>
      <div class="actions">
        <button aria-label="Throw paint" on.click={run(:throw_paint)}>
          <span class="drop" style.background-color={game.visit.paint.next.color}></span>
          "Throw paint"<shortcuts.KeyCaps keys="f"/>
        </button>
        <button aria-label="Wave" on.click={run(:wave)}>
          <Icon name={icons.hand}/>"Wave"<shortcuts.KeyCaps keys="e"/>
        </button>
      </div>
    </main>
    <aside class="notebook" aria-label="Notebook">
      <hgroup>
        <p class="eyebrow">"Room {game.level_index + 1} of {levels.size}"</p>
        <h2>{game.level.title}</h2>
      </hgroup>
      <p class="hint">{game.level.hint}</p>
    </aside>
  </div>
}

view RoomPicker() {
  <nav class="rooms" aria-label="Rooms">
    for index, level in levels key index {
      <button
        aria-label="Room {index + 1}: {level.title}"
        aria-current={if index == game.level_index { "step" } else { none }}
        on.click={game.enter(index)}
      >
        "{index + 1}"
      </button>
    }
  </nav>
}
