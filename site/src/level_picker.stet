// A dialog with a small map of each level, and the stars that it has earned.
import widgets/dialog
import ./levels/level { Level }
import ./levels/levels { levels }
import ./levels/plan { Sky }
import ./picture/figure { scarf_color }
import ./picture/palette { palette_of }
import ./play
import ./progress
import ./rules/floe { Floe }
import ./rules/geometry { Vector }
import ./rules/lagoon { height, width }
import ./rules/score { most_stars }
import ./stars { Stars }

pub view LevelPicker(on.close) {
  fn pick(index: Int) {
    play.open_level(index)
    on.close()
  }

  <dialog.Dialog class="picker" aria-label="Choose a level" on.close={on.close()}>
    <header class="row">
      <h2>"Levels"</h2>
      <p id="total-stars" class="end">
        "{progress.total_stars} of {levels.size * most_stars} stars"
      </p>
      <button on.click={on.close()}>"Close"</button>
    </header>
    for sky in Sky.all {
      <h3>{sky.title}</h3>
      <div class="tiles">
        for index, level in levels key index {
          if level.plan.sky == sky { <Tile index={index} on.pick={pick(index)}/> }
        }
      </div>
    }
  </dialog.Dialog>
}

view Tile(index: Int, on.pick) {
  level = levels[index]

  <button
    class="plain tile"
    id="level-{index + 1}"
    aria-current={index == play.level_index}
    on.click={on.pick()}
  >
    <Chart level={level}/>
    <strong>"{index + 1}. {level.title}"</strong>
    <span class="record">
      <Stars count={progress.stars_of(level)}/>
      <small>
        if progress.best_of(level) is some(best) {
          "Best {best}, par {level.par}"
        } else {
          "Par {level.par}"
        }
      </small>
    </span>
  </button>
}

view Chart(level: Level) {
  game = level.start()
  palette = palette_of(level.plan.sky)

  <svg
    class="chart"
    viewBox="0 0 {width} {height}"
    aria-hidden="true"
    style.background-color={palette.shallows}
  >
    for i, floe in game.lagoon.floes key i {
      <polygon points={points_of(floe, floe.outline.corners())} fill={palette.snow}/>
      for j, ridge in floe.ridges key j {
        <polyline points={points_of(floe, [ridge.from, ridge.to])}/>
      }
    }
    for i, rock in game.lagoon.rocks key i {
      <circle cx={rock.center.x} cy={rock.center.y} r={rock.radius} fill="#4b5870"/>
    }
    for i, penguin in game.penguins key i {
      point = penguin.perch.point(game.lagoon.floes)
      <circle cx={point.x} cy={point.y} r="26" fill={scarf_color(penguin.member)}/>
    }
  </svg>
}

fn points_of(floe: Floe, spots: [Vector]) -> Text {
  spots
    .map(spot => floe.point_of(spot))
    .map(point => "{point.x.round()},{point.y.round()}")
    .join(" ")
}
