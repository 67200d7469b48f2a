// Where a penguin that has fallen in gets out again.
import ./barriers { Barriers }
import ./family { Perch, penguin_radius }
import ./floe { Floe }
import ./geometry { Side, Vector, distance }
import ./lagoon { Lagoon, shore }
import ./room { overlaps_nothing_on_any_floe, ridge_half_width }

pub const inland_step = penguin_radius + 5.0
pub const swimming_room = 10.0

// A way out, which goes from the `water`, over the `edge` and onto the `perch`.
pub data Landing { water: Vector, edge: Vector, perch: Perch }

// `others` is where the rest of the family stands.
pub fn nearest_free_landing(lagoon: Lagoon, others: [Perch], swimmer: Vector) -> Landing? {
  spec all = landings(lagoon, others, swimmer)
  claim (result is none) == every landing in all { not landing.is_free(lagoon, others) }
  claim if result is some(chosen) {
    chosen.is_free(lagoon, others)
      and any landing in all { identical(landing, chosen) }
      and every landing in all {
        if landing.is_free(lagoon, others) {
          not (distance(landing.edge, swimmer) < distance(chosen.edge, swimmer))
        }
      }
  }

  // It never swims further than it would to go straight to any side that's free there.
  claim every index, floe in lagoon.floes {
    every side in floe.outline.sides {
      straight = straight_way(floe, index, side, swimmer)
      if straight.is_free(lagoon, others) {
        result is some(chosen)
          and not (distance(straight.edge, swimmer) < distance(chosen.edge, swimmer))
      }
    }
  }

  var nearest: Landing? = none
  for landing in landings(lagoon, others, swimmer) {
    if nearest is some(best) and not is_nearer(landing, best, swimmer) { continue }
    if landing.is_free(lagoon, others) { nearest = landing }
  }

  nearest
}

fn is_nearer(landing: Landing, other: Landing, swimmer: Vector) -> Bool {
  distance(landing.edge, swimmer) < distance(other.edge, swimmer)
}

// An edge is free if it has open water beside it, and no ridge or penguin is in the way.
fn Landing.is_free(self, lagoon: Lagoon, others: [Perch]) -> Bool {
  spec floes = lagoon.floes
  spec standing = @perch.point(floes)
  claim result
    == (shore.contains(@water)
      and every floe in floes { not floe.covers(@water) }
      and not (any rock in lagoon.rocks {
        distance(rock.center, @water) < rock.radius + swimming_room
      })
      and fits_fully_on_all_floes(floes, others, @edge)
      and fits_fully_on_all_floes(floes, others, standing))

  is_open_water(lagoon, @water)
    and overlaps_nothing_on_any_floe(lagoon.floes, others, @edge)
    and overlaps_nothing_on_any_floe(lagoon.floes, others, @perch.point(lagoon.floes))
}

// A penguin at this point overlaps no other, and no ridge of any floe.
pub spec fn fits_fully_on_all_floes(floes: [Floe], others: [Perch], point: Vector) -> Bool {
  (every other in others { distance(other.point(floes), point) >= 2.0 * penguin_radius })
    and every floe in floes {
      every ridge in floe.ridges {
        ridge.distance_to(floe.spot_of(point)) >= penguin_radius + ridge_half_width
      }
    }
}

fn is_open_water(lagoon: Lagoon, point: Vector) -> Bool {
  shore.contains(point)
    and lagoon.floe_at(point) is none
    and not lagoon.has_rock_near(point, swimming_room)
}

// The nearest free place on a side is either its nearest point, or an end of a free stretch.
fn landings(lagoon: Lagoon, others: [Perch], swimmer: Vector) -> List<Landing> {
  spec floes = lagoon.floes
  claim every i, floe in floes {
    has_straight_ways(result, floe, i, floe.outline.sides, swimmer)
  }

  claim every landing in result { is_way_out(floes, landing) }

  barriers = Barriers(lagoon, others)
  var found = List<Landing>()
  for index, floe in lagoon.floes {
    for at, side in floe.outline.sides {
      invariant every i in 0..index {
        has_straight_ways(found, floes[i], i, floes[i].outline.sides, swimmer)
      }

      invariant has_straight_ways(found, floe, index, floe.outline.sides[..at], swimmer)
      invariant every landing in found { is_way_out(floes, landing) }

      found.push(landing_at(floe, index, side, side.segment.nearest_to(floe.spot_of(swimmer))))
      found.append(
        barriers.limits_along(floe, side).map(spot => landing_at(floe, index, side, spot))
      )
    }
  }

  found
}

fn landing_at(floe: Floe, index: Size, side: Side, spot: Vector) -> Landing {
  claim identical(result, way_out(floe, index, side, spot))

  Landing {
    water: floe.point_of(spot + side.outward * swimming_room),
    edge: floe.point_of(spot),
    perch: Perch { floe: index, spot: spot - side.outward * inland_step },
  }
}

spec fn has_straight_ways(
  ways: [Landing],
  floe: Floe,
  index: Size,
  sides: [Side],
  swimmer: Vector,
) -> Bool {
  every side in sides {
    any landing in ways { identical(landing, straight_way(floe, index, side, swimmer)) }
  }
}

spec fn straight_way(floe: Floe, index: Size, side: Side, swimmer: Vector) -> Landing {
  way_out(floe, index, side, side.segment.nearest_to(floe.spot_of(swimmer)))
}

spec fn is_way_out(floes: [Floe], landing: Landing) -> Bool {
  any index, floe in floes {
    any side in floe.outline.sides {
      any spot: Vector { identical(landing, way_out(floe, index, side, spot)) }
    }
  }
}

// It crosses the side squarely. All three of its points are fixed to the floe, so they turn with
// it.
spec fn way_out(floe: Floe, index: Size, side: Side, spot: Vector) -> Landing {
  Landing {
    water: floe.point_of(spot + side.outward * swimming_room),
    edge: floe.point_of(spot),
    perch: Perch { floe: index, spot: spot - side.outward * inland_step },
  }
}
