// The rules and the keys, for the player.
import widgets/dialog
import widgets/shortcuts
import ./editor/editor
import ./editor/hotkeys
import ./keys

pub view Help(on.close) {
  <dialog.Dialog class="help" aria-label="How to play" on.close={on.close()}>
    <header class="row">
      <h2>"How to play"</h2>
      <button class="end" on.click={on.close()}>"Close"</button>
    </header>
    if editor.is_open {
      <Making/>
      <h3>"Playing"</h3>
      <Playing/>
    } else {
      <Playing/>
      <Making/>
    }
  </dialog.Dialog>
}

view Playing() {
  <p>"Gather the whole family on one floe, in as few turns as you can. Any floe will do."</p>
  <ul>
    <li>
      <strong>"Drag from a penguin"</strong>
      " the way it should go, and let go. A longer drag is harder, and skims a wider gap."
    </li>
    <li><strong>"It slides"</strong>" until a ridge or another penguin stops it."</li>
    <li>
      <strong>"The ice moves too."</strong>
      " Pushing off sends a floe backward, and a stop carries one along."" Dashed outlines show where they'll end up."
    </li>
    <li>
      <strong>"A penguin that falls in"</strong>
      " swims to the nearest free edge, which costs one extra turn."
    </li>
  </ul>
  <p>"To take your time, tap where you want to aim, and then press Launch. Or use the keys:"</p>
  <shortcuts.Sheet commands={keys.commands}/>
}

view Making() {
  <h3>"Making your own levels"</h3>
  <ul>
    <li>
      <strong>"Make a level"</strong>
      ", in Levels, copies the open level. Add floes, rocks and penguins, and drag them into place."
      " A drag on open water moves the chosen piece. The bottom bar resizes a floe, switches its"
      " ridges, or removes a piece. A floe moves or goes with its penguins."
    </li>
    <li>
      <strong>"A level has"</strong>
      " 2 to 8 floes, up to 4 rocks, 2 to 5 penguins and a title of up to 24 characters. A floe is"
      " 160 to 380 wide and 160 to 360 high, and neither is over 1.5 times the other."
    </li>
    <li>
      <strong>"Trouble is marked in red."</strong>
      " No floe may overlap a floe, a rock or the slush. Each penguin has to be on the ice, clear"
      " of ridges and other penguins, and the family can't start together."
    </li>
    <li>
      <strong>"Try it"</strong>
      ", and win in 20 turns or fewer to enable Save. Your fewest turns become the par, and those"
      " launches the hints. After any edit but the title, win it again or press Undo."
    </li>
    <li>
      <strong>"There's one draft."</strong>
      " A reload keeps it, and Keep editing in Levels returns to it. Your game waits while you edit."
    </li>
    <li>
      <strong>"Save"</strong>
      " adds it to My levels, whose stars aren't in the total. There, Copy link gives a link that"
      " holds the whole level, for a friend to open. Delete removes a level and its best."
    </li>
    <li>
      <strong>"Rename"</strong>
      ", in My levels, changes just a level's title. Its best stays, and your game goes on. A link"
      " that you've already sent keeps the old title."
    </li>
  </ul>
  <p>"In the editor, Tab reaches every control, and these keys work too:"</p>
  <shortcuts.Sheet commands={hotkeys.commands}/>
}
