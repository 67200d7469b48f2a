// A penguin on its belly. Ice doesn't slow it, so it goes straight on until something stops it.
import ./family { Perch, penguin_radius }
import ./floe { Floe, tick_seconds }
import ./geometry { Segment, Vector, distance }
import ./lagoon { Lagoon, shore }
import ./momentum { Momentum }
import ./room {
  overlaps_past_graze_on_own_floe, penguin_clearance, ridge_clearance, ridge_half_width,
}

// A penguin skims over water for this long, so a faster one clears a wider gap.
pub const skim_ticks = 32

pub data Slide { point: Vector, velocity: Vector, momentum: Momentum, ticks_over_water: Size = 0 }

pub type Obstacle = ridge | penguin

// What a penguin ran into, and the floe that it's on.
pub data Hit { obstacle: Obstacle, floe: Int }

// How a slide ended. Without a perch, the penguin is in the water.
pub data Stop { point: Vector, hit: Hit?, perch: Perch? }

// Moves the penguin on by one tick, unless it stops. `others` is where the rest of the family is.
pub fn Slide.advance(edit self, lagoon: Lagoon, others: [Perch]) -> Stop? {
  spec floes = lagoon.floes
  spec before = old self
  spec hit = if result is some(stop) { stop.hit } else { none }

  // It goes straight on at the same speed, or else stops just short of what it hit.
  claim @momentum == before.momentum and identical(@velocity, before.velocity)
  claim identical(
    @point,
    if hit is none { before.point + @velocity * tick_seconds } else { before.point },
  )
  claim if result is some(stop) { identical(stop.point, @point) }

  // No penguin or ridge is overlooked, and a hit names the floe that carries what was hit.
  claim match hit {
    none => every floe in 0..floes.size {
      not before.meets_penguin(floes, floe, others) and not before.meets_ridge(floes[floe])
    }
    some(Hit { obstacle, floe }) => 0 <= floe < floes.size
      and if obstacle == :ridge {
        before.meets_ridge(floes[floe])
      } else {
        before.meets_penguin(floes, floe, others)
      }
  }

  // It stands up just where it stopped, on ice that's under it. It falls in only if there's none,
  // or if that floe's ridges or penguins leave it no room.
  claim if result is some(stop) {
    match stop.perch {
      none => not @is_over_ice(floes)
        or (lagoon.floe_at(@point) is some(floe) and @is_past_graze_on_floe(floes, floe, others))
      some(Perch { floe, spot }) => 0 <= floe < floes.size
        and floes[floe].covers(@point)
        and identical(spot, floes[floe].spot_of(@point))
        and not @is_past_graze_on_floe(floes, floe, others)
    }
  }

  // Over water, it sinks once its skim runs out, or at a rock or the slush.
  claim if hit is none {
    @ticks_over_water == (if @is_over_ice(floes) { 0 } else { before.ticks_over_water + 1 })
      and (result is not none)
        == (not @is_over_ice(floes)
          and (@ticks_over_water > skim_ticks
            or lagoon.has_rock_near(@point, penguin_radius)
            or not shore.contains(@point)))
  }

  // Only a ridge or another penguin can stop it on the ice.
  claim if result is some(stop) { stop.hit is not none or stop.perch is none }

  if @next_hit(lagoon.floes, others) is some(found) {
    return Stop { point: @point, hit: found, perch: @footing(lagoon, others) }
  }

  @point += @velocity * tick_seconds
  @ticks_over_water = if lagoon.floe_at(@point) is none { @ticks_over_water + 1 } else { 0 }
  if @is_sinking(lagoon) { Stop { point: @point, hit: none, perch: none } } else { none }
}

// A claim can't call a method that edits, so it names a step by this.
pub fn Slide.advanced(self, lagoon: Lagoon, others: [Perch]) -> (Slide, Stop?) {
  var slide = self
  stop = slide.advance(lagoon, others)
  (slide, stop)
}

// A slide that began on the rim may have been inside the next floe's ridge or penguin all along.
fn Slide.footing(self, lagoon: Lagoon, others: [Perch]) -> Perch? {
  claim if result is some(Perch { floe, .. }) {
    0 <= floe < lagoon.floes.size and lagoon.floes[floe].covers(@point)
  }

  floe = try lagoon.floe_at(@point)
  perch = Perch { floe, spot: lagoon.floes[floe].spot_of(@point) }
  if overlaps_past_graze_on_own_floe(lagoon.floes, others, perch) { none } else { perch }
}

fn Slide.is_sinking(self, lagoon: Lagoon) -> Bool {
  if @ticks_over_water == 0 { return false }
  @ticks_over_water > skim_ticks
    or lagoon.has_rock_near(@point, penguin_radius)
    or not shore.contains(@point)
}

fn Slide.next_hit(self, floes: [Floe], others: [Perch]) -> Hit? {
  for other in others {
    body = Segment { from: other.spot, to: other.spot }
    if @runs_into(floes[other.floe], body, penguin_clearance) {
      return Hit { obstacle: :penguin, floe: other.floe }
    }
  }

  floes
    .find_where(floe => floe.ridges.any(ridge => @runs_into(floe, ridge, ridge_clearance)))
    .map(floe => Hit { obstacle: :ridge, floe })
}

// This goes by the penguin's motion as seen from the floe, so a ridge that swings into its path
// stops it, while one that it's leaving doesn't.
fn Slide.runs_into(self, floe: Floe, shape: Segment, reach: F64) -> Bool {
  next = @point + (@velocity - floe.velocity_at(@point)) * tick_seconds
  if distance(next, floe.center) > floe.radius + reach { return false }
  gap = shape.distance_to(floe.spot_of(next))
  gap < reach and gap < shape.distance_to(floe.spot_of(@point))
}

spec fn Slide.is_over_ice(self, floes: [Floe]) -> Bool {
  any floe in floes { floe.covers(@point) }
}

// A graze is up to 3 units deep. A penguin is 34 wide, and a ridge is 16.
spec fn Slide.is_past_graze_on_floe(self, floes: [Floe], floe: Int, others: [Perch]) -> Bool {
  require 0 <= floe < floes.size

  spot = floes[floe].spot_of(@point)
  (any ridge in floes[floe].ridges { ridge.distance_to(spot) < 22.0 })
    or any other in others { other.floe == floe and distance(other.spot, spot) < 31.0 }
}

spec fn Slide.meets_ridge(self, floe: Floe) -> Bool {
  any ridge in floe.ridges { @runs_into(floe, ridge, penguin_radius + ridge_half_width) }
}

spec fn Slide.meets_penguin(self, floes: [Floe], floe: Int, others: [Perch]) -> Bool {
  require 0 <= floe < floes.size

  any other in others {
    other.floe == floe
      and @runs_into(
        floes[floe],
        Segment { from: other.spot, to: other.spot },
        2.0 * penguin_radius,
      )
  }
}
