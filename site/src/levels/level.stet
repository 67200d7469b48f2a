// A level, and the pieces that one is laid out with.
import random
import ../rules/aim { Aim, Heading, Strength }
import ../rules/contact { Rock }
import ../rules/family { Member, Penguin, Perch }
import ../rules/floe { Floe }
import ../rules/game { Game }
import ../rules/geometry { Outline, Segment, Vector, direction, xy }
import ../rules/lagoon { Current, Lagoon }

pub table Sky | title: Str {
  day         | "Morning"
  dusk        | "Dusk"
  night       | "Aurora"
}

// `route` gathers the family in `par` turns. design/routes.stet searches for such routes.
pub data Level {
  title: Text,
  tip: Text,
  sky: Sky,
  lagoon: Lagoon,
  penguins: List<Penguin>,
  par: Int,
  route: List<Aim>,
}

pub fn Level.start(self) -> Game { Game(@lagoon, @penguins) }

// The eight sides of a floe, clockwise from the east.
pub type Compass = e | se | s | sw | w | nw | n | ne

const ridge_inset = 11.0

// An uneven octagon. Its corners are on an ellipse, which keeps it convex.
pub fn plate(x: F64, y: F64, width: Int, height: Int, ridges: [Compass] = []) -> Floe {
  var rng = random.new(width * 1000 + height)
  half_size = xy(F64(width), F64(height)) / 2.0
  corners = List.filled_by(8, i => direction(F64(45 * i - 22 + rng.between(-11, 11))) * half_size)
  crests = ridges.map(side => Segment {
    from: inland(corners[Int(side)]),
    to: inland(corners[(Int(side) + 1) % 8]),
  })

  Floe(xy(x, y), Outline(corners), crests)
}

fn inland(corner: Vector) -> Vector { corner - corner.normalize_or_zero() * ridge_inset }

// `x` and `y` are measured from the floe's center.
pub fn penguin(member: Member, floe: Int, x: F64, y: F64) -> Penguin {
  Penguin { member, perch: Perch { floe, spot: xy(x, y) } }
}

pub fn rock(x: F64, y: F64, radius: F64) -> Rock { Rock { center: xy(x, y), radius } }

pub fn current(from: Vector, to: Vector) -> Current {
  Current { path: Segment { from, to }, reach: 90 }
}

pub fn aim(index: Int, heading: Heading, strength: Strength) -> Aim {
  Aim { penguin: index, heading, strength }
}
