// The dialog that explains the game.
import widgets/dialog
import widgets/shortcuts { KeyCaps }

pub view Help(on.close) {
  <dialog.Dialog class="help" aria-label="How to play" on.close={on.close()}>
    <h2>"There's only one room"</h2>
    <p>
      "Each doorway leads back in through another, in a wall of the same length. Everyone that you see is you. Work out which walls are joined."
    </p>
    <ol>
      <li>
        <strong>"Explore. "</strong>
        "Drag to look around, and click or tap to walk. Throw paint, and see where else it turns up."
      </li>
      <li>
        <strong>"Watch for flips. "</strong>
        "Beyond a flipped seam, the lettering runs the other way, and your double has her lantern in her left hand. A second flip puts it right."
      </li>
      <li>
        <strong>"Tape and fold. "</strong>
        "Pair up the walls on the plan, mark the flips, and fold the paper model. It doesn't matter which tape goes where."
      </li>
    </ol>
    <p>"For more puzzles, ask for a surprise, or build a room and send its link to a friend."</p>
    <div class="keys">
      <dl class="shortcuts">
        <div>
          <dt>"Walk"</dt>
          <dd>
            <KeyCaps keys="up"/><KeyCaps keys="down"/>" or "<KeyCaps keys="w"/><KeyCaps keys="s"/>
          </dd>
        </div>
        <div><dt>"Turn"</dt><dd><KeyCaps keys="left"/><KeyCaps keys="right"/></dd></div>
        <div><dt>"Step sideways"</dt><dd><KeyCaps keys="a"/><KeyCaps keys="d"/></dd></div>
      </dl>
      <dl class="shortcuts">
        <div><dt>"Throw paint"</dt><dd><KeyCaps keys="f"/></dd></div>
        <div><dt>"Wave"</dt><dd><KeyCaps keys="e"/></dd></div>
        <div><dt>"Let go of a picked wall"</dt><dd><KeyCaps keys="escape"/></dd></div>
      </dl>
    </div>
    <div class="choices pinned">
      <button class="primary" on.click={on.close()}>"Got it"</button>
    </div>
  </dialog.Dialog>
}
