// The plan, the line under it and the list of tapes, which the notebook and the workshop share.
import icons { Icon }
import ../rules/answer { Label }
import ./answers
import ./game
import ./picks
import ./plan { Plan }
import ./tape_chip { TapeChip }

live prompt = match (picks.wall, picks.misfit) {
  (some(picked), some(misfit)) =>
    "{measured(picked)} and {measured(misfit)}. Joined walls have to be the same length."
  (some(picked), none) => "Which wall does {game.level.wall_name(picked)} lead to?"
  _ if answers.answer.as_room() is none and game.place == :workshop =>
    "Pick two walls on the plan to tape them together. Bare walls are solid stone."
  _ if answers.answer.as_room() is none => "Pick two walls on the plan to tape them together."
  else => "Every doorway is taped. Switch on Flip for any seam that mirrors things."
}

fn measured(wall: Int) -> Text {
  "{game.level.wall_name(wall)} is {game.level.floor.edges[wall].length.to_fixed(1)} m"
}

pub view Taping() {
  <Plan/>
  <p class="prompt" class.misfit={picks.misfit is not none} role="status">{@prompt}</p>
  <ul class="tapes" aria-label="Tapes" tabindex="-1">
    for label in answers.labels { <TapeRow label={label}/> }
  </ul>
}

view TapeRow(label: Label) {
  <li>
    <TapeChip label={label}/>
    if answers.answer.labeled(label) is some(tape) {
      <span class="pair">{game.level.seam_name(tape.seam)}</span>
      <label>
        <input
          type="checkbox"
          role="switch"
          aria-label="Flip tape {label.letter}"
          checked={tape.seam.is_flipped}
          on.change={answers.set_flipped(label, checked)}
        />
        "Flip"
      </label>
      <button
        class="ghost icon small"
        aria-label="Peel off tape {label.letter}"
        on.click={answers.peel(label)}
      >
        <Icon name={icons.x}/>
      </button>
    } else {
      is_chosen = picks.label == label
      <button
        class="plain spare"
        aria-label="Use tape {label.letter} next"
        aria-pressed={is_chosen}
        on.click={picks.toggle_label(label)}
      >
        if is_chosen { "Pick its two walls" } else { "Not used yet" }
      </button>
    }
  </li>
}
