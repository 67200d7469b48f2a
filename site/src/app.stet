// Penguins on Loose Ice: gather a family on one floe, when every launch shoves the ice.
import router
import widgets/dialog
import widgets/toasts
import ./bars { LaunchBar, TopBar }
import ./copy_link
import ./editor/controls { EditorBars }
import ./editor/editor
import ./editor/hotkeys
import ./help { Help }
import ./keys
import ./level_picker { LevelPicker }
import ./links
import ./my_levels
import ./play
import ./progress
import ./result { Result }
import ./result_layout
import ./rules/score { Bests }
import ./stage { Stage }

with copy_link.Copier = copy_link.BrowserCopier {}

// No level is deleted without a yes.
claim before my_levels.remove(_) { dialog.confirm returned true }

// Making, opening or deleting a level gives no best. Only a win does.
claim never uses Bests.record except [progress.record_win]
claim never uses my_levels.record except [progress.record_win]

type Overlay = levels | help

view Page() {
  var overlay: Overlay? = none

  task follow_link {
    restart on router.fragment()

    if links.follow() { @overlay = none }
  }

  <main
    class="dark"
    on.keydown={if editor.is_open { hotkeys.press(event) } else { keys.press(event) }}
  >
    <Stage/>
    if editor.is_open {
      <EditorBars
        on.help={@overlay = :help}
        on.save={
          @overlay = :levels
          Window.focus("made-{value + 1}")
        }
      />
    } else {
      <TopBar on.browse={@overlay = :levels} on.help={@overlay = :help}/>
      if play.is_won { <Result on.browse={@overlay = :levels}/> } else { <LaunchBar/> }
    }
    if @overlay == :levels { <LevelPicker on.close={@overlay = none}/> }
    if @overlay == :help { <Help on.close={@overlay = none}/> }
    <dialog.ConfirmDialog/>
    <toasts.ToastList style.--card-height="{result_layout.card_height}px"/>
  </main>
}
