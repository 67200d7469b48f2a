// Penguins on Loose Ice: gather a family on one floe, when every launch shoves the ice.
import ./bars { LaunchBar, TopBar }
import ./stage { Stage }

view Page() {
  <main class="dark">
    <Stage/>
    <TopBar/>
    <LaunchBar/>
  </main>
}
