// The dialog that lists her new rooms, where she can open or remove each.
import icons { Icon }
import widgets/dialog
import ../world/design { Design }
import ../world/room_code { code_for }
import ./places
import ./progress
import ./room_store
import ./thumbnail { Thumbnail }

pub view MyRooms(on.close) {
  <dialog.Dialog class="my-rooms" aria-label="My rooms" on.close={on.close()}>
    <h2>"My rooms"</h2>
    if room_store.designs.is_empty() and not room_store.is_loading {
      <p>
        "There are none yet. Build a room and play it, ask for a surprise, or open a friend's link."
      </p>
    }
    <ul class="list" tabindex="-1">
      for design in room_store.designs key code_for(design) {
        <RoomRow design={design} on.open={on.close()}/>
      }
    </ul>
    <div class="choices pinned"><button on.click={on.close()}>"Close"</button></div>
  </dialog.Dialog>
}

view RoomRow(design: Design, on.open) {
  live code = code_for(design)

  <li>
    <Thumbnail level={design.level()}/>
    <div>
      "Room {design.floor + 1}'s floor "
      if progress.is_solved(:new_room(design)) {
        <span class="badge success">"Solved"</span>
      } else {
        <span class="badge">"Not solved"</span>
      }
      <small>"{summary_of(design)} · {@code}"</small>
    </div>
    <button
      aria-label="Open room {@code}"
      on.click={
        places.go_to(:new_room(design))
        on.open()
      }
    >
      "Open"
    </button>
    <button
      class="ghost icon"
      aria-label="Remove room {@code}"
      on.click={places.ask_to_remove(design)}
    >
      <Icon name={icons.trash}/>
    </button>
  </li>
}

// This is only what she can see from the room's start.
fn summary_of(design: Design) -> Text {
  var parts: List<Text> = ["{2 * design.room.seams.size} doorways"]
  if design.switches.is_whitewashed { parts.push("whitewash") }
  if design.switches.is_barred { parts.push("bars") }
  if design.switches.is_tracked { parts.push("you on the plan") }
  parts.join(", ")
}
