import ./fixtures { square }

fn coast(edit floe: Floe) {
  while not floe.is_still() {
    floe.drift()
    floe.stop_if_slow()
  }
}

test "a push through the center moves a floe without turning it, until the water stops it" {
  var floe = square(300, 300)
  floe.shove(Momentum { x: 680_000 }, xy(200, 300))
  expect floe.velocity().x.is_near(200.0, 1e-6) and floe.spin == 0.0
  coast(edit floe)

  // It slows from 200 to 4 by 1.8% a tick, which takes 196 / 120 / 0.018 units.
  expect distance(floe.center, xy(390.7, 300)) < 0.5
}

test "an eastward push on the north side turns a floe clockwise" {
  var floe = square(300, 300)
  floe.shove(Momentum { x: 680_000 }, xy(300, 220))
  expect floe.velocity_at(xy(300, 200)).x > floe.velocity_at(xy(300, 400)).x
  coast(edit floe)
  expect floe.point_of(xy(100, 0)).y > 350.0
  expect distance(floe.spot_of(floe.point_of(xy(30, 40))), xy(30, 40)) < 1e-9
  expect floe.covers(floe.point_of(xy(99, 99))) and not floe.covers(floe.point_of(xy(101, 0)))
}
