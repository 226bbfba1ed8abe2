// The panel beside the view while she's building a room.
import ../world/design { FloorIndex, Switches }
import ../world/levels { levels }
import ./draft_store
import ./places
import ./share { ShareLink }
import ./taping { Taping }
import ./thumbnail { Thumbnail }

pub view Workshop(on.fold) {
  live has_tape = not draft_store.design.room.seams.is_empty()
  live switches = draft_store.draft.switches

  fn set_switches(wanted: Switches) { draft_store.revise(draft => draft.switches = wanted) }

  <aside class="panel workshop" aria-label="Workshop">
    <h2>"The Workshop"</h2>
    <Floors/>
    <SetAside/>
    <Taping/>
    <div class="switches">
      <Switch
        is_on={@switches.is_whitewashed}
        on.change={set_switches(Switches { ..@switches, is_whitewashed: value })}
      >
        "Whitewash"
      </Switch>
      <Switch
        is_on={@switches.is_barred}
        on.change={set_switches(Switches { ..@switches, is_barred: value })}
      >
        "Bars"
      </Switch>
      <Switch
        is_on={@switches.is_tracked}
        on.change={set_switches(Switches { ..@switches, is_tracked: value })}
      >
        "Show me on the plan"
      </Switch>
    </div>
    if @has_tape {
      <ShareLink design={draft_store.design}/>
    } else {
      <p class="no-link muted">"It gets a link once it has a tape."</p>
    }
    <div class="choices">
      <button disabled={not @has_tape} on.click={on.fold()}>"Fold the paper model"</button>
      <button
        class="primary"
        disabled={not @has_tape}
        on.click={places.go_to(:new_room(draft_store.design))}
      >
        "Play it"
      </button>
    </div>
  </aside>
}

// These are buttons, since the arrow keys that would work a list or radio buttons turn her.
view Floors() {
  action choose(floor: FloorIndex) {
    restart if running

    draft_store.revise(draft => draft.choose_floor(floor))

    // The note is just below these buttons, which may be at the foot of the screen.
    await next_draw()
    if not draft_store.draft.set_aside().is_empty() { Window.scroll_into_view("set-aside") }
  }

  <div class="floors" role="group" aria-label="Floor">
    for index, level in levels key index {
      <button
        class="plain"
        aria-label="Room {index + 1}'s floor"
        aria-pressed={index == draft_store.draft.floor}
        data-tip="The floor of {level.title}"
        on.click={choose(index)}
      >
        <Thumbnail level={level}/>
        "{index + 1}"
      </button>
    }
  </div>
}

view SetAside() {
  live letters = draft_store.draft.set_aside().map(label => label.letter)

  <p id="set-aside" class="set-aside" role="status">
    if @letters.size == 1 {
      "Tape {@letters[0]} is set aside: its walls are missing or unequal here. "
      "It comes back on a floor that fits, unless a new tape takes its letter or one of its walls."
    } else if @letters.size > 1 {
      "Tapes {@letters.join(", ")} are set aside: their walls are missing or unequal here. "
      "Each comes back on a floor that fits, unless a new tape takes its letter or one of its walls."
    }
  </p>
}

view Switch(is_on: Bool, on.change: Bool, children: view()) {
  <label>
    <input type="checkbox" role="switch" checked={is_on} on.change={on.change(checked)}/>
    children()
  </label>
}
