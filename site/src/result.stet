// The card that's shown once the family is gathered.
import ./levels/levels { levels }
import ./play
import ./stage
import ./stars { Stars }
import ./rules/score { stars_for }
import ./words { describe_result }

const open_dialog = "dialog[open]"

pub view Result(on.browse) {
  // The card moves up if it would cover the family.
  var is_family_low = family_height() > 0.55

  // Nothing behind a dialog can take the focus, so the main button waits for that to close.
  task take_focus {
    while not Window.find(open_dialog, "").is_empty() { await Window.wait_for_match(open_dialog) }
    Window.focus("onward")
  }

  <section class="glass result" class.high={@is_family_low} aria-label="Result">
    <Stars count={stars_for(play.game.turns(), play.level.par)}/>
    <h2>"All together!"</h2>
    <p id="result">{describe_result(play.game, play.level.par)}</p>
    <div class="row">
      <button on.click={play.restart()}>"Play again"</button>
      if play.level_index + 1 < levels.size {
        <button
          class="go"
          id="onward"
          aria-describedby="result"
          on.click={play.open_level(play.level_index + 1)}
        >
          "Next level"
        </button>
      } else {
        <button class="go" id="onward" aria-describedby="result" on.click={on.browse()}>
          "See your stars"
        </button>
      }
    </div>
  </section>
}

// How far down the window the family's floe is, from 0 to 1.
fn family_height() -> F64 {
  home = play.game.lagoon.floes[play.game.penguins[0].perch.floe]
  stage.camera.pixel_of(home.center).y / stage.camera.size.y
}
