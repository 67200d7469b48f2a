import ./contact { Rock }
import ./fixtures { east_ridge, quarter_turned, spinning, square, west_ridge }
import ./geometry { xy }

// Slides east from (x, 300) at 4 units a tick, which skims 128 units of water.
fn slide_east(lagoon: Lagoon, others: [Perch] = [], x: F64 = 200.0) -> Stop {
  var slide = Slide { point: xy(x, 300), velocity: xy(480, 0), momentum: Momentum { x: 480_000 } }
  loop {
    if slide.advance(lagoon, others) is some(stop) { return stop }
  }
}

test "a penguin skims a narrow gap, and stops at the ridge beyond it" {
  stop = slide_east(Lagoon { floes: [square(200, 300), square(520, 300, [east_ridge])] })
  expect stop.hit == Hit { obstacle: :ridge, floe: 1 } and stop.perch?.floe == 1
  expect stop.point.x.is_near(584.0, 0.01)
}

test "a penguin falls into a gap that's too wide" {
  stop = slide_east(Lagoon { floes: [square(202, 300), square(540, 300, [east_ridge])] })
  expect stop.hit is none and stop.perch is none
  expect stop.point.x.is_near(432.0, 0.01)
}

test "a penguin crosses a bare floe without stopping, and can skim again after it" {
  floes = [square(200, 300), square(500, 300), square(800, 300, [east_ridge])]
  expect slide_east(Lagoon { floes }).perch?.floe == 2
}

test "another penguin stops a slide, unless it stands out of the way" {
  lagoon = Lagoon { floes: [square(200, 300), square(450, 300)] }
  stop = slide_east(lagoon, [Perch { floe: 1, spot: xy(0, 30) }])
  expect stop.hit == Hit { obstacle: :penguin, floe: 1 } and stop.perch?.floe == 1
  expect slide_east(lagoon, [Perch { floe: 1, spot: xy(0, 35) }]).perch is none
}

test "a ridge that faces a penguin across a gap drops it in the water" {
  stop = slide_east(Lagoon { floes: [square(200, 300), square(480, 300, [west_ridge])] })
  expect stop.hit == Hit { obstacle: :ridge, floe: 1 } and stop.perch is none
}

test "a penguin stands if it's stopped up to 3 units inside another or a ridge, or else falls in" {
  (depth, stands) = each((2.9, true), (3.0, true), (3.1, false))
  other = Perch { floe: 0, spot: xy(34.0 - depth, 0) }
  lagoon = Lagoon { floes: [square(200, 300, [east_ridge])] }
  for stop in [slide_east(lagoon, [other]), slide_east(lagoon, x: 265.0 + depth)] {
    expect stop.hit?.floe == 0 and (stop.perch is not none) == stands
  }
}

test "a penguin that's stopped can stand, however far it leans into what's on the next floe" {
  lagoon = Lagoon { floes: [square(200, 300), square(400, 300, [west_ridge])] }
  stop = slide_east(lagoon, [Perch { floe: 1, spot: xy(-99, 0) }], x: 295.0)
  expect stop.hit?.floe == 1 and stop.perch?.floe == 0
}

test "a ridge at a penguin's back doesn't hold it" {
  stop = slide_east(Lagoon { floes: [square(200, 300, [west_ridge, east_ridge])] }, x: 120.0)
  expect stop.point.x.is_near(264.0, 0.01)
}

test "a ridge is hit where its floe has turned it to" {
  north_ridge = Segment { from: xy(-90, -90), to: xy(90, -90) }
  stop = slide_east(Lagoon { floes: [quarter_turned(square(200, 300, [north_ridge]))] })
  expect stop.hit?.obstacle == :ridge and stop.point.x.is_near(264.0, 0.01)
  expect slide_east(Lagoon { floes: [quarter_turned(square(200, 300, [east_ridge]))] }).hit is none
}

// What a penguin hits in its next tick east from a point, on a floe that may be moving.
fn hit_from(x: F64, y: F64, floe: Floe, others: [Perch] = []) -> Obstacle? {
  var slide = Slide { point: xy(x, y), velocity: xy(480, 0), momentum: Momentum { x: 480_000 } }
  stop = try slide.advance(Lagoon { floes: [floe] }, others)
  stop.hit?.obstacle
}

fn drifting_east(take floe: Floe, speed: Int) -> Floe {
  center = floe.center
  floe.shove(Momentum { x: 3400 * speed }, center)
  floe
}

test "a ridge that swings into a slide's path stops it, and one that swings away doesn't" {
  // The penguin passes half a unit clear, where the ridge swings by one unit a tick.
  floe = square(200, 300, [Segment { from: xy(-90, 0), to: xy(90, 0) }])
  expect hit_from(260, 325.5, floe) is none
  expect hit_from(260, 325.5, spinning(floe, 2)) == :ridge
  expect hit_from(260, 325.5, spinning(floe, -2)) is none
}

test "a ridge or a penguin that overtakes a slide stops it" {
  behind = [Perch { floe: 0, spot: xy(-35, 0) }]
  expect hit_from(136, 300, drifting_east(square(200, 300, [west_ridge]), 720)) == :ridge
  expect hit_from(200, 300, drifting_east(square(200, 300), 720), behind) == :penguin
  expect hit_from(200, 300, square(200, 300), behind) is none
}

test "a ridge that outruns a slide doesn't stop it" {
  floe = square(200, 300, [east_ridge])
  expect hit_from(264, 300, floe) == :ridge
  expect hit_from(264, 300, drifting_east(floe, 720)) is none
}

test "a rock or the slush ends a skim early" {
  floes = [square(200, 300), square(520, 300, [east_ridge])]
  expect slide_east(Lagoon { floes, rocks: [Rock { center: xy(370, 300), radius: 20 }] }).perch
    is none
  expect slide_east(Lagoon { floes: [square(1080, 300)] }, x: 1082.0).point.x.is_near(1202.0, 0.01)
}
