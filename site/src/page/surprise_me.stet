// The dialog that asks how hard a surprise should be.
import widgets/dialog
import ../world/surprise { Difficulty }
import ./places

pub view SurpriseMe(on.close) {
  <dialog.Dialog class="surprise" aria-label="Surprise me" on.close={on.close()}>
    <h2>"How hard a room?"</h2>
    for difficulty in Difficulty.all {
      <button
        class="difficulty"
        aria-label={difficulty.title}
        aria-describedby="about-{difficulty.name}"
        on.click={
          places.go_to_surprise(difficulty)
          on.close()
        }
      >
        <strong>{difficulty.title}</strong>
        <span id="about-{difficulty.name}">{difficulty.summary}</span>
      </button>
    }
    <div class="choices"><button on.click={on.close()}>"Not now"</button></div>
  </dialog.Dialog>
}
