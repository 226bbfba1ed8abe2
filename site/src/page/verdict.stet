// The dialog that folds her answer into a paper model, and tests each seam as it shuts.
import widgets/dialog
import ../model/surface { Surface }
import ../rules/answer { Answer }
import ../rules/room { Room }
import ../world/level { Level }
import ../world/place { Place }
import ../world/puzzle { Puzzle }
import ../world/surprise { Difficulty }
import ./comparison { Comparison }
import ./model_view { ModelView }
import ./notebook { TapeChip }
import ./progress

// `model` is the room that the answer describes. A fold in the workshop isn't judged.
pub view Verdict(
  place: Place,
  level: Level,
  answer: Answer,
  model: Room,
  on.close,
  on.go: Puzzle,
  on.surprise: Difficulty,
) {
  var seams_tested = 0

  live next_room = if place is :puzzle(:one_of_nine(index)) {
    progress.unsolved_from(index)
  } else {
    none
  }

  live is_folded = @seams_tested == answer.tapes.size
  live mistaken_wall = answer.mistaken_wall(level.floor.room)
  live is_right = answer.is_right_for(level.floor.room)
  live surface = Surface.made_by(model).name()

  <dialog.Dialog class="verdict" aria-label="Paper model" on.close={on.close()}>
    <ModelView level={level} answer={answer} seams_shut={edit @seams_tested}/>
    <div class="findings">
      <p class="eyebrow">"Your paper model"</p>
      <ul class="tapes" aria-label="Seams">
        for index, tape in answer.tapes {
          <li>
            <TapeChip label={tape.label}/>
            <span class="pair">
              {level.seam_name(tape.seam)} if tape.seam.is_flipped { ", flipped" }
            </span>
            if index >= @seams_tested {
              <span class="muted">"…"</span>
            } else if place == :workshop {
              <span class="muted">"Shut"</span>
            } else if tape.holds_in(level.floor.room) {
              <span class="badge success">"Right"</span>
            } else {
              <span class="badge danger">"Wrong"</span>
            }
          </li>
        }
      </ul>
      <div class="outcome" role="status">
        if not @is_folded {
          <h2>"Matching up the seams…"</h2>
        } else if place == :workshop {
          <h2>"Your tapes make {@surface}."</h2>
          <p>{level.epilogue}</p>
        } else if @is_right {
          <h2>"You've been walking on {@surface}."</h2>
          <p>{level.epilogue}</p>
          if place is :puzzle(:one_of_nine(_)) and @next_room is none {
            <p><strong>"That's all nine rooms. Everyone you met in them was you."</strong></p>
          }
        } else {
          <h2>"That's some other room."</h2>
          <p>
            "Your tapes crumple the floor into {@surface}, but that isn't how this room is joined."
          </p>
        }
      </div>
      if @is_folded and @mistaken_wall is some(wall) {
        <Comparison level={level} model={model} wall={wall}/>
      }
    </div>
    <div class="choices">
      <button autofocus on.click={on.close()}>
        if place == :workshop { "Back to the workshop" } else { "Back to the room" }
      </button>
      if @is_folded and @is_right and @next_room is some(next) {
        <button class="primary" on.click={on.go(next)}>"Next room"</button>
      }
      if @is_folded and @is_right and place is :puzzle(:new_room(design)) {
        <button class="primary" on.click={on.surprise(Difficulty.nearest_to(design))}>
          "Another surprise"
        </button>
      }
    </div>
  </dialog.Dialog>
}
