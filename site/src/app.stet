// Penguins on Loose Ice: gather a family on one floe, when every launch shoves the ice.
import ./bars { LaunchBar, TopBar }
import ./level_picker { LevelPicker }
import ./play
import ./result { Result }
import ./stage { Stage }

var is_picking_level = false

view Page() {
  <main class="dark">
    <Stage/>
    <TopBar on.browse={@is_picking_level = true}/>
    if play.is_won { <Result on.browse={@is_picking_level = true}/> } else { <LaunchBar/> }
    if @is_picking_level { <LevelPicker on.close={@is_picking_level = false}/> }
  </main>
}
