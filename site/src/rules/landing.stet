// Where a penguin that has fallen in gets out again.
import ./family { Perch, penguin_radius }
import ./floe { Floe }
import ./geometry { Side, Vector, distance }
import ./lagoon { Lagoon, shore }
import ./slide { ridge_half_width }

// The rim of each floe is tried at steps of no more than this.
const landing_spacing = 6.0

const inland_step = penguin_radius + 5.0
const swimming_room = 10.0

// A way out, which goes from the `water`, over the `edge` and onto the `perch`.
pub data Landing { water: Vector, edge: Vector, perch: Perch }

// `others` is where the rest of the family stands.
pub fn nearest_free_landing(lagoon: Lagoon, others: [Perch], swimmer: Vector) -> Landing? {
  spec all = ways_out(lagoon.floes)
  claim (result is none) == every landing in all { not landing.is_free(lagoon, others) }
  claim if result is some(chosen) {
    chosen.is_free(lagoon, others)
      and any landing in all { identical(landing, chosen) }
      and every landing in all {
        if landing.is_free(lagoon, others) {
          not (distance(landing.edge, swimmer) < distance(chosen.edge, swimmer))
        }
      }
  }

  var nearest: Landing? = none
  for landing in landings(lagoon.floes) {
    if nearest is some(best) and not is_nearer(landing, best, swimmer) { continue }
    if landing.is_free(lagoon, others) { nearest = landing }
  }

  nearest
}

fn is_nearer(landing: Landing, other: Landing, swimmer: Vector) -> Bool {
  distance(landing.edge, swimmer) < distance(other.edge, swimmer)
}

// An edge is free if it has open water beside it, and no ridge or penguin is in the way.
fn Landing.is_free(self, lagoon: Lagoon, others: [Perch]) -> Bool {
  spec floes = lagoon.floes
  spec standing = @perch.point(floes)
  claim result
    == (shore.contains(@water)
      and every floe in floes { not floe.covers(@water) }
      and not (any rock in lagoon.rocks {
        distance(rock.center, @water) < rock.radius + swimming_room
      })
      and penguin_fits(floes, others, @edge)
      and penguin_fits(floes, others, standing))

  is_open_water(lagoon, @water)
    and has_room_at(lagoon, others, @edge)
    and has_room_at(lagoon, others, @perch.point(lagoon.floes))
}

// A penguin at this point overlaps no other, and no ridge of any floe.
pub spec fn penguin_fits(floes: [Floe], others: [Perch], point: Vector) -> Bool {
  (every other in others { distance(other.point(floes), point) >= 2.0 * penguin_radius })
    and every floe in floes {
      every ridge in floe.ridges {
        ridge.distance_to(floe.spot_of(point)) >= penguin_radius + ridge_half_width
      }
    }
}

fn is_open_water(lagoon: Lagoon, point: Vector) -> Bool {
  shore.contains(point)
    and lagoon.floe_at(point) is none
    and not lagoon.has_rock_near(point, swimming_room)
}

fn has_room_at(lagoon: Lagoon, others: [Perch], point: Vector) -> Bool {
  others.all(other => distance(other.point(lagoon.floes), point) >= 2.0 * penguin_radius)
    and lagoon.floes.all(floe => is_clear_of_ridges(floe, floe.spot_of(point)))
}

fn is_clear_of_ridges(floe: Floe, spot: Vector) -> Bool {
  floe.ridges.all(ridge => ridge.distance_to(spot) >= penguin_radius + ridge_half_width)
}

fn landings(floes: [Floe]) -> List<Landing> {
  claim identical(result, ways_out(floes))

  var found = List<Landing>()
  for index, floe in floes {
    invariant identical(found, ways_onto_first(floes, index))

    for at, side in floe.outline.sides {
      invariant identical(
        found,
        ways_onto_first(floes, index) + ways_over(floe, index, floe.outline.sides[..at]),
      )

      spec earlier = found
      count = (side.segment.length() / landing_spacing).ceil().to_int_clamped()
      for step in 0..count {
        invariant identical(
          found,
          earlier + range_list(0, step).map(i => way_out(floe, index, side, i)),
        )

        spot = side.segment.point_at((F64(step) + 0.5) / F64(count))
        found.push(Landing {
          water: floe.point_of(spot + side.outward * swimming_room),
          edge: floe.point_of(spot),
          perch: Perch { floe: index, spot: spot - side.outward * inland_step },
        })
      }
    }
  }

  found
}

// There's a way out for every step along every side of every floe.
spec fn ways_out(floes: [Floe]) -> [Landing] { ways_onto_first(floes, floes.size) }

spec fn ways_onto_first(floes: [Floe], count: Int) -> [Landing] {
  require 0 <= count <= floes.size

  range_list(0, count).flat_map(i => ways_over(floes[i], i, floes[i].outline.sides))
}

spec fn ways_over(floe: Floe, index: Size, sides: [Side]) -> [Landing] {
  sides.flat_map(side => range_list(0, steps_along(side)).map(i => way_out(floe, index, side, i)))
}

spec fn steps_along(side: Side) -> Int {
  (distance(side.segment.from, side.segment.to) / landing_spacing).ceil().to_int_clamped()
}

// It crosses the side squarely, in the middle of a step. All three of its points are fixed to the
// floe, so they turn with it.
spec fn way_out(floe: Floe, index: Size, side: Side, step: Int) -> Landing {
  require 0 <= step < steps_along(side)

  spot = side.segment.point_at((F64(step) + 0.5) / F64(steps_along(side)))
  Landing {
    water: floe.point_of(spot + side.outward * swimming_room),
    edge: floe.point_of(spot),
    perch: Perch { floe: index, spot: spot - side.outward * inland_step },
  }
}
