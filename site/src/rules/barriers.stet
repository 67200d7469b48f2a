// What can bar a swimmer's way out, and where along a rim it begins or ceases to. This only
// suggests places to try. Whether one is free is for landing.stet to judge.
import ./family { Perch }
import ./floe { Floe }
import ./geometry { Segment, Side, Vector }
import ./lagoon { Lagoon, shore }
import ./landing { inland_step, swimming_room }
import ./room { penguin_clearance, ridge_clearance }

// A place right at a limit could be rounded either way, so it's tried this far to each side.
const hair = 0.001

// It takes up everything within `reach` of its shape, which is in the lagoon's coordinates.
data Barrier { shape: Segment, reach: F64 = 0.0 }

pub type Barriers { in_water: List<Barrier>, on_ice: List<Barrier> }

pub fn Barriers.new(lagoon: Lagoon, others: [Perch]) -> Barriers {
  var in_water = lagoon.rocks.map(rock => disc(rock.center, rock.radius + swimming_room))
  var on_ice = others.map(other => disc(other.point(lagoon.floes), penguin_clearance))
  for side in shore.sides { in_water.push(Barrier { shape: side.segment }) }
  for floe in lagoon.floes {
    for side in floe.outline.sides { in_water.push(Barrier { shape: placed(floe, side.segment) }) }
    for ridge in floe.ridges {
      on_ice.push(Barrier { shape: placed(floe, ridge), reach: ridge_clearance })
    }
  }

  Barriers { in_water, on_ice }
}

// The spots on a side at which a free stretch of it may end.
pub fn Barriers.limits_along(self, floe: Floe, side: Side) -> List<Vector> {
  shares = crossings(@in_water, floe, side, swimming_room)
    + crossings(@on_ice, floe, side, 0.0)
    + crossings(@on_ice, floe, side, -inland_step)
  nudge = hair / side.segment.length()
  shares
    .flat_map(share => [share - nudge, share + nudge])
    .filter(share => 0.0 <= share <= 1.0)
    .map(share => side.segment.point_at(share))
}

// Where barriers cross a path that runs beside a side, so far out from it.
fn crossings(barriers: [Barrier], floe: Floe, side: Side, out: F64) -> List<F64> {
  offset = side.outward * out
  path = placed(floe, Segment { from: side.segment.from + offset, to: side.segment.to + offset })
  barriers.flat_map(barrier => path.crossings_around(barrier.shape, barrier.reach))
}

fn disc(center: Vector, reach: F64) -> Barrier {
  Barrier { shape: Segment { from: center, to: center }, reach }
}

fn placed(floe: Floe, segment: Segment) -> Segment {
  Segment { from: floe.point_of(segment.from), to: floe.point_of(segment.to) }
}
