// The card that's shown once the family is gathered.
import ./levels/levels { levels }
import ./play
import ./stage
import ./stars { Stars }
import ./rules/score { stars_for }
import ./words { describe_result }

pub view Result(on.browse) {
  // The card keeps to the half of the window that the family isn't in.
  var is_family_low = stage.camera.pixel_of(play.game.point_of(0)).y > stage.camera.size.y / 2.0

  <section class="glass result" class.high={@is_family_low} aria-label="Result">
    <Stars count={stars_for(play.game.turns(), play.level.par)}/>
    <h2>"All together!"</h2>
    <p id="result">{describe_result(play.game, play.level.par)}</p>
    <div class="row">
      <button on.click={play.restart()}>"Play again"</button>
      if play.level_index + 1 < levels.size {
        <button
          class="go"
          autofocus
          aria-describedby="result"
          on.click={play.open_level(play.level_index + 1)}
        >
          "Next level"
        </button>
      } else {
        <button class="go" autofocus aria-describedby="result" on.click={on.browse()}>
          "See your stars"
        </button>
      }
    </div>
  </section>
}
