// Square ice, on which the answers are easy to work out by hand.
import ./floe { Floe }
import ./geometry { Outline, Segment, xy }
import ./momentum { Momentum }

pub const east_ridge = Segment { from: xy(90, -90), to: xy(90, 90) }
pub const west_ridge = Segment { from: xy(-90, -90), to: xy(-90, 90) }

// A floe that's 200 across, and weighs 3,400.
pub fn square(x: F64, y: F64, ridges: [Segment] = []) -> Floe {
  Floe(xy(x, y), Outline([xy(-100, -100), xy(100, -100), xy(100, 100), xy(-100, 100)]), ridges)
}

// Sets a square turning clockwise on the spot, by two opposite pushes.
pub fn spinning(take floe: Floe, radians_a_second: F64) -> Floe {
  push = Momentum.nearest_to(xy(0, 340_000) * radians_a_second)
  center = floe.center
  floe.shove(push, center + xy(100, 0))
  floe.shove(push.opposite(), center)
  floe
}

// A square whose east side has come round to face south, to within a tenth of a degree.
pub fn quarter_turned(take floe: Floe) -> Floe {
  floe = spinning(floe, 3.5)
  while floe.facing.x > 0.0 { floe.drift() }
  spin = floe.spin
  floe = spinning(floe, -spin)
  floe.stop_if_slow()
  floe
}
