// A floe is a rigid plate of ice, which can be pushed and turned, and which the water slows.
import ./geometry { Outline, Segment, Vector, distance, xy }
import ./momentum { Momentum }

// Time passes in fixed ticks, so that the same launch always ends in the same way.
pub const tick_seconds = 1.0 / 120.0

const mass_per_area = 0.085
const speed_kept_per_tick = 0.982

// Ice whose rim moves more slowly than this comes to rest.
const least_speed = 4.0

// The outline and the ridges are in the floe's own coordinates, which move and turn with it. A
// point in those is called a spot.
pub type Floe {
  pub readonly outline: Outline,
  pub readonly ridges: List<Segment>,
  pub readonly mass: F64,
  pub readonly radius: F64,
  inertia: F64,
  pub readonly center: Vector,
  pub readonly facing: Vector = xy(1, 0),
  pub readonly momentum: Momentum = Momentum {},
  // In radians a second, clockwise.
  pub readonly spin: F64 = 0.0,
}

pub fn Floe.new(center: Vector, outline: Outline, ridges: [Segment] = []) -> Floe {
  mass = outline.area() * mass_per_area
  reaches = outline.corners().map(corner => corner.length())
  radius = reaches.max() else panic("an outline has corners")

  // A floe is round enough to turn like a disc.
  inertia = mass * reaches.sum(reach => reach * reach) / F64(reaches.size) / 2.0
  Floe { outline, ridges, mass, radius, inertia, center }
}

pub fn Floe.point_of(self, spot: Vector) -> Vector { @center + spot.rotate(@facing) }

pub fn Floe.spot_of(self, point: Vector) -> Vector {
  (point - @center).rotate(xy(@facing.x, -@facing.y))
}

pub fn Floe.covers(self, point: Vector) -> Bool {
  distance(point, @center) <= @radius and @outline.contains(@spot_of(point))
}

pub fn Floe.velocity(self) -> Vector { @momentum.vector() / @mass }

pub fn Floe.velocity_at(self, point: Vector) -> Vector {
  @velocity() + (point - @center).perpendicular() * @spin
}

pub fn Floe.is_still(self) -> Bool { @momentum.is_zero() and @spin == 0.0 }

// The speed that a point gains along a direction, for each unit of push that way.
pub fn Floe.give_at(self, point: Vector, along: Vector) -> F64 {
  lever = (point - @center).cross(along)
  1.0 / @mass + lever * lever / @inertia
}

// A push that misses the center also sets the floe turning.
pub fn Floe.shove(edit self, push: Momentum, point: Vector) {
  claim @momentum.x == old @momentum.x + push.x and @momentum.y == old @momentum.y + push.y
  claim identical(self, Floe { ..old self, momentum: @momentum, spin: @spin })

  @momentum = Momentum { x: @momentum.x + push.x, y: @momentum.y + push.y }
  @spin += (point - @center).cross(push.vector()) / @inertia
}

// A claim can't call a method that edits, so it names a shove by this.
pub fn Floe.shoved(self, push: Momentum, point: Vector) -> Floe {
  var floe = self
  floe.shove(push, point)
  floe
}

// Moves the floe out of something that it overlaps, without changing its speed.
pub fn Floe.shift(edit self, offset: Vector) { @center += offset }

// Moves and turns the floe as a push at this point would, without changing its speed.
pub fn Floe.pry(edit self, push: Vector, point: Vector) {
  turn = (point - @center).cross(push) / @inertia
  @center += push / @mass
  @facing = (@facing + @facing.perpendicular() * turn).normalize_or_zero()
}

pub fn Floe.drift(edit self) {
  if @is_still() { return }
  @center += @velocity() * tick_seconds

  // This needs no sine or cosine, whose last digits may differ between browsers.
  @facing = (@facing + @facing.perpendicular() * (@spin * tick_seconds)).normalize_or_zero()
  @momentum = Momentum.nearest_to(@momentum.vector() * speed_kept_per_tick)
  @spin *= speed_kept_per_tick
}

pub fn Floe.stop_if_slow(edit self) {
  if @velocity().length() + @spin.abs() * @radius >= least_speed { return }
  @momentum = Momentum {}
  @spin = 0.0
}
