// Square ice, on which the answers are easy to work out by hand.
import ./floe { Floe }
import ./geometry { Outline, Segment, xy }

pub const east_ridge = Segment { from: xy(90, -90), to: xy(90, 90) }
pub const west_ridge = Segment { from: xy(-90, -90), to: xy(-90, 90) }

// A floe that's 200 across, and weighs 3,400.
pub fn square(x: F64, y: F64, ridges: [Segment] = []) -> Floe {
  Floe(xy(x, y), Outline([xy(-100, -100), xy(100, -100), xy(100, 100), xy(-100, 100)]), ridges)
}
