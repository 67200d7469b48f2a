// A small map of a level's start.
import ./levels/plan { Plan }
import ./picture/figure { scarf_color }
import ./picture/palette { palette_of }
import ./rules/floe { Floe }
import ./rules/geometry { Vector }
import ./rules/lagoon { height, width }

pub view LevelMap(plan: Plan) {
  lagoon = plan.lagoon()
  palette = palette_of(plan.sky)

  <svg
    class="map"
    viewBox="0 0 {width} {height}"
    aria-hidden="true"
    style.background-color={palette.shallows}
  >
    for i, floe in lagoon.floes key i {
      <polygon points={points_of(floe, floe.outline.corners())} fill={palette.snow}/>
      for j, ridge in floe.ridges key j {
        <polyline points={points_of(floe, [ridge.from, ridge.to])}/>
      }
    }
    for i, rock in lagoon.rocks key i {
      <circle cx={rock.center.x} cy={rock.center.y} r={rock.radius} fill="#4b5870"/>
    }
    for i, penguin in plan.penguins key i {
      point = plan.point_of(:penguin(i))
      <circle cx={point.x} cy={point.y} r="26" fill={scarf_color(penguin.member)}/>
    }
  </svg>
}

fn points_of(floe: Floe, spots: [Vector]) -> Text {
  spots
    .map(spot => floe.point_of(spot))
    .map(point => "{point.x.round()},{point.y.round()}")
    .join(" ")
}
