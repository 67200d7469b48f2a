// The rules and the keys, for the player.
import widgets/dialog
import widgets/shortcuts
import ./keys

pub view Help(on.close) {
  <dialog.Dialog class="help" aria-label="How to play" on.close={on.close()}>
    <header class="row">
      <h2>"How to play"</h2>
      <button class="end" on.click={on.close()}>"Close"</button>
    </header>
    <p>"Gather the whole family on one floe, in as few turns as you can. Any floe will do."</p>
    <ul>
      <li>
        <strong>"Drag from a penguin"</strong>
        " the way it should go, and let go. A longer drag is harder, and skims a wider gap."
      </li>
      <li><strong>"It slides"</strong>" until a ridge or another penguin stops it."</li>
      <li>
        <strong>"The ice moves too."</strong>
        " Pushing off sends a floe backward, and a stop carries one along."" Dashed outlines show where they'll end up."
      </li>
      <li>
        <strong>"A penguin that falls in"</strong>
        " swims to the nearest free edge, which costs one extra turn."
      </li>
    </ul>
    <p>"To take your time, tap where you want to aim, and then press Launch. Or use the keys:"</p>
    <shortcuts.Sheet commands={keys.commands}/>
  </dialog.Dialog>
}
