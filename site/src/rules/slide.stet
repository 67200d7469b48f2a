// A penguin on its belly. Ice doesn't slow it, so it goes straight on until something stops it.
import ./family { Perch, penguin_radius }
import ./floe { Floe, tick_seconds }
import ./geometry { Segment, Vector, distance }
import ./lagoon { Lagoon, shore }
import ./momentum { Momentum }

pub const ridge_half_width = 8.0

// A penguin skims over water for this long, so a faster one clears a wider gap.
pub const skim_ticks = 32

pub data Slide { point: Vector, velocity: Vector, momentum: Momentum, ticks_over_water: Int = 0 }

pub type Obstacle = ridge | penguin

// What a penguin ran into, and the floe that it's on.
pub data Hit { obstacle: Obstacle, floe: Int }

// How a slide ended. Without a perch, the penguin is in the water.
pub data Stop { point: Vector, hit: Hit?, perch: Perch? }

// Moves the penguin on by one tick, unless it stops. `others` is where the rest of the family is.
pub fn Slide.advance(edit self, lagoon: Lagoon, others: [Perch]) -> Stop? {
  claim @momentum == old @momentum

  // Only a ridge or another penguin can stop it on the ice.
  claim if result is some(stop) { stop.hit is not none or stop.perch is none }

  if @next_hit(lagoon.floes, others) is some(hit) {
    perch =
      lagoon.floe_at(@point).map(floe => Perch { floe, spot: lagoon.floes[floe].spot_of(@point) })
    return Stop { point: @point, hit, perch }
  }

  @point += @velocity * tick_seconds
  @ticks_over_water = if lagoon.floe_at(@point) is none { @ticks_over_water + 1 } else { 0 }
  if @is_sinking(lagoon) { Stop { point: @point, hit: none, perch: none } } else { none }
}

fn Slide.is_sinking(self, lagoon: Lagoon) -> Bool {
  if @ticks_over_water == 0 { return false }
  @ticks_over_water > skim_ticks
    or lagoon.has_rock_near(@point, penguin_radius)
    or not shore.contains(@point)
}

fn Slide.next_hit(self, floes: [Floe], others: [Perch]) -> Hit? {
  for other in others {
    body = Segment { from: other.spot, to: other.spot }
    if @runs_into(floes[other.floe], body, 2.0 * penguin_radius) {
      return Hit { obstacle: :penguin, floe: other.floe }
    }
  }

  reach = penguin_radius + ridge_half_width
  floes
    .find_where(floe => floe.ridges.any(ridge => @runs_into(floe, ridge, reach)))
    .map(floe => Hit { obstacle: :ridge, floe })
}

// This goes by the penguin's motion as seen from the floe, so a ridge that swings into its path
// stops it, while one that it's leaving doesn't.
fn Slide.runs_into(self, floe: Floe, shape: Segment, reach: F64) -> Bool {
  next = @point + (@velocity - floe.velocity_at(@point)) * tick_seconds
  if distance(next, floe.center) > floe.radius + reach { return false }
  gap = shape.distance_to(floe.spot_of(next))
  gap < reach and gap < shape.distance_to(floe.spot_of(@point))
}
