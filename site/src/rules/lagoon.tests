import ./fixtures { square }

// Pushes the first floe hard enough to go about 180 units east, and waits for the ice to stop.
fn after_push(take lagoon: Lagoon) -> Lagoon {
  center = lagoon.floes[0].center
  lagoon.floes[0].shove(Momentum { x: 1_360_000 }, center)
  while not lagoon.is_still() {
    lagoon.drift()
    lagoon.stop_slow_ice()
  }

  lagoon
}

fn corners(floe: Floe) -> List<Vector> { floe.outline.corners().map(spot => floe.point_of(spot)) }

test "a floe passes its push on to one that it hits" {
  lagoon = after_push(Lagoon { floes: [square(300, 300), square(540, 330)] })
  (first, second) = (lagoon.floes[0], lagoon.floes[1])
  expect second.center.x > 580.0

  // They weigh the same, so together they go as far as one would have gone alone.
  expect (first.center.x + second.center.x).is_near(300.0 + 540.0 + 183.0, 4.0)
  expect first.outline.corners().all(spot => not second.covers(first.point_of(spot * 0.99)))
}

test "a rock stops a floe" {
  rock = Rock { center: xy(470, 300), radius: 30 }
  expect after_push(Lagoon { floes: [square(300, 300)], rocks: [rock] }).floes[0].center.x <= 340.0
}

test "the shore keeps a floe in the lagoon" {
  lagoon = after_push(Lagoon { floes: [square(1060, 300)] })
  expect corners(lagoon.floes[0]).all(corner => corner.x <= width + 0.5)
}

test "a floe that's already leaving a floe, a rock or the shore isn't held back" {
  var lagoon = each(
    Lagoon { floes: [square(300, 300), square(495, 330)] },
    Lagoon { floes: [square(300, 300)], rocks: [Rock { center: xy(425, 300), radius: 30 }] },
    Lagoon { floes: [square(1105, 300)] },
  )
  center = lagoon.floes[0].center
  lagoon.floes[0].shove(Momentum { x: -408_000 }, center)
  lagoon.drift()

  // It still overlaps by four units after its step, but loses just the water's 1.8%.
  expect lagoon.floes[0].momentum == Momentum { x: -400_656 }
}

test "a point is near a rock if it's near any one of them" {
  lagoon = Lagoon {
    floes: [],
    rocks: [100.0, 500.0].map(x => Rock { center: xy(x, 300), radius: 30 }),
  }

  expect lagoon.has_rock_near(xy(139, 300), 10) and lagoon.has_rock_near(xy(500, 261), 10)
  expect not lagoon.has_rock_near(xy(141, 300), 10)
}

test "a current carries only the floes that are in it" {
  stream = Current { path: Segment { from: xy(300, 0), to: xy(300, 680) }, reach: 100 }
  var lagoon = Lagoon { floes: [square(350, 200), square(700, 200)], currents: [stream] }
  lagoon.flow()
  expect lagoon.floes[0].momentum == Momentum { y: 7083 }
  expect lagoon.floes[1].is_still()
}
