// Where a penguin that has fallen in gets out again.
import ./family { Perch, penguin_radius }
import ./floe { Floe }
import ./geometry { Vector, distance }
import ./lagoon { Lagoon, shore }
import ./slide { ridge_half_width }

// The rim of each floe is tried at steps of no more than this.
const landing_spacing = 6.0

const inland_step = penguin_radius + 5.0
const swimming_room = 10.0

// A way out, which goes from the `water`, over the `edge` and onto the `perch`.
pub data Landing { water: Vector, edge: Vector, perch: Perch }

// `others` is where the rest of the family stands.
pub fn nearest_free_landing(lagoon: Lagoon, others: [Perch], swimmer: Vector) -> Landing? {
  spec all = landings(lagoon.floes)
  claim (result is none) == every landing in all { not landing.is_free(lagoon, others) }
  claim if result is some(chosen) {
    chosen.is_free(lagoon, others)
      and any landing in all { identical(landing, chosen) }
      and every landing in all {
        if landing.is_free(lagoon, others) { not is_nearer(landing, chosen, swimmer) }
      }
  }

  var nearest: Landing? = none
  for landing in landings(lagoon.floes) {
    if nearest is some(best) and not is_nearer(landing, best, swimmer) { continue }
    if landing.is_free(lagoon, others) { nearest = landing }
  }

  nearest
}

fn is_nearer(landing: Landing, other: Landing, swimmer: Vector) -> Bool {
  distance(landing.edge, swimmer) < distance(other.edge, swimmer)
}

// An edge is free if it has open water beside it, and no ridge or penguin is in the way.
fn Landing.is_free(self, lagoon: Lagoon, others: [Perch]) -> Bool {
  is_open_water(lagoon, @water)
    and has_room_at(lagoon, others, @edge)
    and has_room_at(lagoon, others, @perch.point(lagoon.floes))
}

fn is_open_water(lagoon: Lagoon, point: Vector) -> Bool {
  shore.contains(point)
    and lagoon.floe_at(point) is none
    and not lagoon.has_rock_near(point, swimming_room)
}

fn has_room_at(lagoon: Lagoon, others: [Perch], point: Vector) -> Bool {
  others.all(other => distance(other.point(lagoon.floes), point) >= 2.0 * penguin_radius)
    and lagoon.floes.all(floe => is_clear_of_ridges(floe, floe.spot_of(point)))
}

fn is_clear_of_ridges(floe: Floe, spot: Vector) -> Bool {
  floe.ridges.all(ridge => ridge.distance_to(spot) >= penguin_radius + ridge_half_width)
}

fn landings(floes: [Floe]) -> List<Landing> {
  var found = List<Landing>()
  for index, floe in floes {
    for side in floe.outline.sides {
      count = (side.segment.length() / landing_spacing).ceil().to_int_clamped()
      for step in 0..count {
        spot = side.segment.point_at((F64(step) + 0.5) / F64(count))
        found.push(Landing {
          water: floe.point_of(spot + side.outward * swimming_room),
          edge: floe.point_of(spot),
          perch: Perch { floe: index, spot: spot - side.outward * inland_step },
        })
      }
    }
  }

  found
}
