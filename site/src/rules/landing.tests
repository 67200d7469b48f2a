import ./contact { Rock }
import ./fixtures { east_ridge, square, west_ridge }
import ./geometry { Segment, xy }

fn landing_from(x: F64, y: F64, lagoon: Lagoon, others: [Perch] = []) -> Landing {
  nearest_free_landing(lagoon, others, xy(x, y)) else panic("no edge is free")
}

test "a swimmer makes for the nearer of two floes" {
  lagoon = Lagoon { floes: [square(200, 300), square(600, 300)] }
  expect landing_from(399, 300, lagoon).perch.floe == 0
  landing = landing_from(401, 330, lagoon)
  expect distance(landing.edge, xy(500, 330)) <= 3.0
  expect landing.perch.floe == 1 and distance(landing.perch.spot, xy(-78, 30)) <= 3.0
}

test "wherever it falls in, it reaches a bare floe's nearest point" (x: u8, y: u8) {
  swimmer = xy(F64(x), F64(y)) * 2.5
  past = (swimmer - xy(300, 300)).abs() - 100.0
  gap = if past.x < 0.0 and past.y < 0.0 {
    -max(past.x, past.y)
  } else {
    past.max(xy(0, 0)).length()
  }

  landing = landing_from(swimmer.x, swimmer.y, Lagoon { floes: [square(300, 300)] })
  expect gap - 1e-9 <= distance(landing.edge, swimmer) <= gap + 3.0
}

test "an edge with a ridge isn't free" {
  lagoon = Lagoon { floes: [square(200, 300), square(500, 300, [west_ridge])] }
  expect landing_from(385, 300, lagoon).perch.floe == 0
}

test "nor is one where another penguin stands" {
  other = Perch { floe: 0, spot: xy(78, 0) }
  landing = landing_from(350, 301, Lagoon { floes: [square(200, 300)] }, [other])
  expect 34.0 <= landing.perch.spot.y <= 40.0
}

test "nor is one that's jammed against a floe or a rock" {
  jammed = Lagoon { floes: [square(200, 300), square(402, 300)] }
  expect landing_from(300, 310, jammed).edge.y == 400.0
  rocky = Lagoon { floes: [square(200, 300)], rocks: [Rock { center: xy(330, 300), radius: 30 }] }
  expect 334.0 <= landing_from(300, 301, rocky).edge.y <= 341.0
}

test "a floe that's ridged all round has no way up" {
  north = Segment { from: xy(-90, -90), to: xy(90, -90) }
  south = Segment { from: xy(-90, 90), to: xy(90, 90) }
  lagoon = Lagoon { floes: [square(200, 300, [north, east_ridge, south, west_ridge])] }
  expect nearest_free_landing(lagoon, [], xy(400, 300)) is none
}
