// How much room a penguin needs. It's judged in two ways:
//
// - At a level's start and on a swimmer's way out, it may overlap nothing. A penguin on the rim
//   leans out, so the ridges and penguins of every floe count.
// - Where a slide stops, it may be up to 3 units inside something, and only its own floe counts.
//
// The spec functions and the referee's chart work these out again on purpose, so don't merge them
// with this.
import ./family { Perch, penguin_radius }
import ./floe { Floe }
import ./geometry { Vector, distance }

pub const ridge_half_width = 8.0

// A penguin just touches a ridge or another penguin when their middles are this far apart.
pub const ridge_clearance = penguin_radius + ridge_half_width
pub const penguin_clearance = 2.0 * penguin_radius

const deepest_graze = 3.0

pub fn penguins_dont_overlap(one: Vector, other: Vector) -> Bool {
  distance(one, other) >= penguin_clearance
}

pub fn overlaps_no_ridge_on_any_floe(floes: [Floe], point: Vector) -> Bool {
  floes.all(floe => {
    spot = floe.spot_of(point)
    floe.ridges.all(ridge => ridge.distance_to(spot) >= ridge_clearance)
  })
}

// `others` is where the rest of the family stands.
pub fn overlaps_nothing_on_any_floe(floes: [Floe], others: [Perch], point: Vector) -> Bool {
  others.all(other => penguins_dont_overlap(other.point(floes), point))
    and overlaps_no_ridge_on_any_floe(floes, point)
}

pub fn overlaps_past_graze_on_own_floe(floes: [Floe], others: [Perch], perch: Perch) -> Bool {
  Perch { floe, spot } = perch
  floes[floe].ridges.any(ridge => ridge.distance_to(spot) < ridge_clearance - deepest_graze)
    or others.any(
      it => it.floe == floe and distance(it.spot, spot) < penguin_clearance - deepest_graze
    )
}
