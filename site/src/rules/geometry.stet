// Points, segments and convex outlines in the plane. As on a canvas, y points down.
import vectors { Vec2 }

pub type Vector = Vec2<F64>

pub fn xy(x: F64, y: F64) -> Vector { Vec2 { x, y } }

// The unit vector that lies so many degrees clockwise from east.
pub fn direction(degrees: F64) -> Vector {
  xy(degrees.to_radians().cos(), degrees.to_radians().sin())
}

pub fn distance(a: Vector, b: Vector) -> F64 { (a - b).length_squared().sqrt() }

pub data Segment { from: Vector, to: Vector }

pub fn Segment.length(self) -> F64 { distance(@from, @to) }

pub fn Segment.point_at(self, share: F64) -> Vector { @from + (@to - @from) * share }

pub fn Segment.nearest_to(self, point: Vector) -> Vector {
  span = @to - @from
  if span.length_squared() == 0.0 { return @from }
  @point_at(((point - @from).dot(span) / span.length_squared()).clamp(0.0, 1.0))
}

pub fn Segment.distance_to(self, point: Vector) -> F64 { distance(point, @nearest_to(point)) }

// The shares of the way along at which this comes within `reach` of a shape, or leaves it. They're
// found on whole lines and circles, so there may be others among them.
pub fn Segment.crossings_around(self, shape: Segment, reach: F64) -> List<F64> {
  var shares = List<F64>()
  if shape.distance_to(@from) > @length() + reach { return shares }
  span = @to - @from

  // There's a circle around each end of the shape.
  for end in [shape.from, shape.to] {
    middle = (end - @from).dot(span) / span.length_squared()
    slack = reach * reach - (@point_at(middle) - end).length_squared()
    if slack <= 0.0 { continue }
    half_chord = slack.sqrt() / @length()
    shares.extend([middle - half_chord, middle + half_chord])
  }

  // And there's a line along each of its flanks.
  across = (shape.to - shape.from).perpendicular().normalize_or_zero()
  if span.dot(across) != 0.0 {
    gap = (shape.from - @from).dot(across)
    for flank in [-reach, reach] { shares.push((gap + flank) / span.dot(across)) }
  }

  shares
}

// A side of an outline, with the unit vector that points out through it.
pub data Side { segment: Segment, outward: Vector }

// How far a point is on the inner side. It's negative for one on the outer side.
pub fn Side.depth_of(self, point: Vector) -> F64 { (@segment.from - point).dot(@outward) }

// A convex polygon.
pub type Outline { pub readonly sides: List<Side> }

// The corners go clockwise.
pub fn Outline.new(corners: [Vector]) -> Outline {
  require corners.size >= 3

  var sides = List<Side>()
  for i, from in corners {
    to = corners[(i + 1) % corners.size]
    outward = xy(to.y - from.y, from.x - to.x).normalize_or_zero()
    sides.push(Side { segment: Segment { from, to }, outward })
  }

  Outline { sides }
}

pub fn Outline.corners(self) -> List<Vector> { @sides.map(side => side.segment.from) }

pub fn Outline.contains(self, point: Vector) -> Bool {
  @sides.all(side => side.depth_of(point) >= 0.0)
}

pub fn Outline.area(self) -> F64 {
  @sides.sum(side => side.segment.from.cross(side.segment.to)) / 2.0
}

pub fn Outline.side_nearest_to(self, point: Vector) -> Side {
  @sides.min_by(side => side.segment.distance_to(point)) else panic("an outline has sides")
}
