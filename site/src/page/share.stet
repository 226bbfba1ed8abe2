// A new room's link, and the button that copies it.
import browser
import widgets/toasts
import ../world/design { Design }
import ./places

pub view ShareLink(design: Design) {
  live link = places.link_to(design)

  action copy_link() {
    skip if running

    if await Clipboard.write(@link) {
      toasts.show("The link is copied.", kind: :success)
    } else {
      toasts.show(
        "This browser wouldn't copy the link. Select it, and copy it by hand.",
        kind: :error,
      )
    }
  }

  <div class="share">
    <input readonly aria-label="Link to this room" value={@link}/>
    <button on.click={copy_link()}>"Copy"</button>
  </div>
}
