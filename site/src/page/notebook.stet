// The panel beside the view while she's in a puzzle, where she writes down her answer.
import ../world/levels { levels }
import ../world/puzzle { Puzzle }
import ./answers
import ./game
import ./progress
import ./share { ShareLink }
import ./taping { Taping }

pub view Notebook(puzzle: Puzzle, on.fold) {
  <aside class="panel notebook" aria-label="Notebook">
    <hgroup>
      <p class="eyebrow">
        match puzzle {
          :one_of_nine(index) => "Room {index + 1} of {levels.size}"
          :new_room(_) if progress.is_solved(puzzle) => "A new room, solved"
          :new_room(_) => "A new room"
        }
      </p>
      <h2>{game.level.title}</h2>
    </hgroup>
    <p class="hint">{game.level.hint}</p>
    if puzzle is :new_room(design) { <ShareLink design={design}/> }
    <Taping/>
    <button class="primary" disabled={answers.answer.as_room() is none} on.click={on.fold()}>
      "Fold the paper model"
    </button>
  </aside>
}
