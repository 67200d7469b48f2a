// The open water, and everything in it but the penguins.
import ./contact { Rock, bump_floe, bump_rock, bump_shore }
import ./floe { Floe, tick_seconds }
import ./geometry { Outline, Segment, Vector, distance, xy }
import ./momentum { Momentum }

// The lagoon runs from 0 to these. A plan is laid out in whole numbers, and the physics in floats.
pub const east_shore = 1200
pub const south_shore = 680
pub const width = F64(east_shore)
pub const height = F64(south_shore)
pub const middle = xy(width / 2.0, height / 2.0)

// Beyond this is slush, which stops a floe but won't carry a penguin.
pub const shore = Outline([xy(0, 0), xy(width, 0), xy(width, height), xy(0, height)])

// A stream along a path, which carries any floe whose center is within `reach` of that.
pub data Current { path: Segment, reach: F64 }

const current_acceleration = 250.0

pub data Lagoon { floes: List<Floe>, rocks: List<Rock> = [], currents: List<Current> = [] }

pub fn Lagoon.floe_at(self, point: Vector) -> Int? { @floes.find_where(floe => floe.covers(point)) }

pub fn Lagoon.has_rock_near(self, point: Vector, margin: F64) -> Bool {
  @rocks.any(rock => distance(rock.center, point) < rock.radius + margin)
}

pub fn Lagoon.is_still(self) -> Bool { @floes.all(floe => floe.is_still()) }

// Lets the currents pull for one tick.
pub fn Lagoon.flow(edit self) {
  for current in @currents {
    heading = (current.path.to - current.path.from).normalize_or_zero()
    for edit floe in @floes {
      if current.path.distance_to(floe.center) > current.reach { continue }
      pull = heading * (floe.mass * current_acceleration * tick_seconds)
      floe.shove(Momentum.nearest_to(pull), floe.center)
    }
  }
}

pub fn Lagoon.stop_slow_ice(edit self) {
  for edit floe in @floes { floe.stop_if_slow() }
}

// Moves the ice on by one tick.
pub fn Lagoon.drift(edit self) {
  for edit floe in @floes { floe.drift() }
  for i in 0..@floes.size {
    for j in 0..@floes.size {
      if i != j {
        @floes.edit_two(i, j, (floe, other) => bump_floe(edit floe, edit other))
      }
    }
  }

  for edit floe in @floes {
    for rock in @rocks { bump_rock(edit floe, rock) }
    for side in shore.sides { bump_shore(edit floe, side) }
  }
}
