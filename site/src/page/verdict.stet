// The dialog that folds her tapes into a paper model. In a puzzle it's a Verdict, which judges each
// seam as it shuts. In the workshop it's a DraftModel, which only says what the tapes make.
import widgets/dialog
import ../model/surface { Surface }
import ../rules/answer { Answer, Tape }
import ../rules/room { Room }
import ../world/level { Level }
import ../world/puzzle { Puzzle }
import ../world/surprise { Difficulty }
import ./comparison { Comparison }
import ./model_view { ModelView }
import ./progress
import ./tape_chip { TapeChip }

// `model` is the room that the answer describes.
pub view Verdict(
  puzzle: Puzzle,
  level: Level,
  answer: Answer,
  model: Room,
  on.close,
  on.go: Puzzle,
  on.surprise: Difficulty,
) {
  live is_right = answer.is_right_for(level.floor.room)
  live mistaken_wall = answer.mistaken_wall(level.floor.room)
  live surface = Surface.made_by(model).name()

  <ModelDialog level={level} answer={answer} back="Back to the room" on.close={on.close()}>
    view mark(tape) {
      if tape.holds_in(level.floor.room) {
        <span class="badge success">"Right"</span>
      } else {
        <span class="badge danger">"Wrong"</span>
      }
    }
    view outcome() {
      if @is_right {
        <h2>"You've been walking on {@surface}."</h2>
        <p>{level.epilogue}</p>
        if puzzle is :one_of_nine(index) and progress.unsolved_from(index) is none {
          <p><strong>"That's all nine rooms. Everyone you met in them was you."</strong></p>
        }
      } else {
        <h2>"That's some other room."</h2>
        <p>
          "Your tapes crumple the floor into {@surface}, but that isn't how this room is joined."
        </p>
      }
    }
    view evidence() {
      if @mistaken_wall is some(wall) { <Comparison level={level} model={model} wall={wall}/> }
    }
    view way_on() {
      if @is_right {
        match puzzle {
          :one_of_nine(index) => if progress.unsolved_from(index) is some(next) {
            <button class="primary" on.click={on.go(next)}>"Next room"</button>
          }
          :new_room(design) => <button
            class="primary"
            on.click={on.surprise(Difficulty.nearest_to(design))}
          >
            "Another surprise"
          </button>
        }
      }
    }
  </ModelDialog>
}

pub view DraftModel(level: Level, answer: Answer, model: Room, on.close) {
  live surface = Surface.made_by(model).name()

  <ModelDialog level={level} answer={answer} back="Back to the workshop" on.close={on.close()}>
    view mark(_) { <span class="muted">"Shut"</span> }
    view outcome() {
      <h2>"Your tapes make {@surface}."</h2>
      <p>{level.epilogue}</p>
    }
  </ModelDialog>
}

// A tape's `mark` shows once its seam has shut, and the other markup once they all have.
view ModelDialog(
  level: Level,
  answer: Answer,
  back: Str,
  mark: view(Tape),
  outcome: view(),
  evidence: view(),
  way_on: view(),
  on.close,
) {
  var seams_shut = 0
  live is_folded = @seams_shut == answer.tapes.size

  <dialog.Dialog class="verdict" aria-label="Paper model" on.close={on.close()}>
    <ModelView level={level} answer={answer} seams_shut={edit @seams_shut}/>
    <div class="findings">
      <p class="eyebrow">"Your paper model"</p>
      <ul class="tapes" aria-label="Seams">
        for index, tape in answer.tapes {
          <li>
            <TapeChip label={tape.label}/>
            <span class="pair">
              {level.seam_name(tape.seam)} if tape.seam.is_flipped { ", flipped" }
            </span>
            if index < @seams_shut { mark(tape) } else { <span class="muted">"…"</span> }
          </li>
        }
      </ul>
      <div class="outcome" role="status">
        if @is_folded { outcome() } else { <h2>"Matching up the seams…"</h2> }
      </div>
      if @is_folded { evidence() }
    </div>
    <div class="choices pinned">
      <button autofocus on.click={on.close()}>{back}</button>
      if @is_folded { way_on() }
    </div>
  </dialog.Dialog>
}
