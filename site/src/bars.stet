// The bars that float above and below the lagoon.
import icons { Icon }
import ./editor/editor
import ./levels/made { highest_par }
import ./picture/figure { scarf_color }
import ./play
import ./sound
import ./words { describe_outlook, describe_swim }

live message = if play.outlook is some(outlook) {
  describe_outlook(play.game, outlook)
} else {
  describe_swim(play.game) else play.course.tip()
}

pub view TopBar(on.browse, on.help) {
  <header class="top-bar">
    <hgroup class="glass">
      <h1>"Penguins on Loose Ice"</h1>
      <p id="level">{play.course.numbered_title()}</p>
    </hgroup>
    <dl class="glass tally">
      <div>
        <dt>"Turns"</dt>
        <dd id="turns" class.over={play.game.turns() > (play.course.par() else highest_par)}>
          "{play.game.turns()}"
        </dd>
      </div>
      if play.course.par() is some(par) { <div><dt>"Par"</dt><dd id="par">"{par}"</dd></div> }
    </dl>
    <div class="glass tools">
      <Tool
        label="Undo"
        icon={icons.undo_2}
        disabled={not play.can_undo}
        on.click={play.take_back()}
      />
      <Tool label="Restart" icon={icons.rotate_ccw} on.click={play.restart()}/>
      if play.is_trial {
        <Tool label="Edit" icon={icons.pencil_ruler} on.click={editor.open()}/>
      } else {
        <Tool label="Hint" icon={icons.lightbulb} disabled={play.is_won} on.click={play.hint()}/>
        <Tool label="Levels" icon={icons.layout_grid} on.click={on.browse()}/>
      }
      <Tool
        label="Sound"
        icon={if sound.is_on { icons.volume_2 } else { icons.volume_x }}
        aria-pressed={sound.is_on}
        on.click={sound.toggle()}
      />
      <Tool label="Help" icon={icons.circle_question_mark} on.click={on.help()}/>
    </div>
  </header>
}

// A narrow window shows only the icon.
pub view Tool(label: Str, icon: icons.Drawing, ...button) {
  <button class="ghost" aria-label={label} ...><Icon name={icon}/><span>{label}</span></button>
}

pub view LaunchBar() {
  <footer class="glass bottom-bar">
    <div class="family" role="group" aria-label="Penguin to launch">
      for index, penguin in play.game.penguins key index {
        <button class="ghost" aria-pressed={index == play.chosen} on.click={play.choose(index)}>
          <span class="scarf" style.background-color={scarf_color(penguin.member)}></span>
          {penguin.member.title}
        </button>
      }
    </div>
    <p id="message" role="status">{@message}</p>
    <button class="go" disabled={play.outlook is none} on.click={play.launch()}>"Launch"</button>
  </footer>
}
