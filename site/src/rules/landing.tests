import ./contact { Rock }
import ./fixtures { east_ridge, quarter_turned, square, west_ridge }
import ./geometry { Segment, xy }

fn landing_from(x: F64, y: F64, lagoon: Lagoon, others: [Perch] = []) -> Landing {
  nearest_free_landing(lagoon, others, xy(x, y)) else panic("no edge is free")
}

test "a swimmer makes for the nearer of two floes" {
  lagoon = Lagoon { floes: [square(200, 300), square(600, 300)] }
  expect landing_from(399, 300, lagoon).perch.floe == 0
  landing = landing_from(401, 330, lagoon)
  expect distance(landing.edge, xy(500, 330)) < 0.3
  expect landing.perch.floe == 1 and distance(landing.perch.spot, xy(-78, 30)) < 0.3
}

test "a swimmer makes for the nearer floe even if that's only just nearer" {
  lagoon = Lagoon { floes: [square(200, 300), square(430, 303)] }
  expect landing_from(314.9, 300, lagoon).perch.floe == 0
  expect landing_from(315.1, 303, lagoon).perch.floe == 1
}

test "a swimmer climbs out between two penguins, if there's only just room" {
  others = [xy(78, -35), xy(78, 35)].map(spot => Perch { floe: 0, spot })
  landing = landing_from(350, 310, Lagoon { floes: [square(200, 300)] }, others)
  expect distance(landing.edge, xy(300, 301)) < 0.1
}

test "every side of every floe is a way out" {
  floes = List.filled_by(8, i => square(150.0 + 300.0 * F64(i % 4), 180.0 + 300.0 * F64(i / 4)))
  index = each(0..floes.size)
  outward = each(xy(1, 0), xy(0, 1), xy(-1, 0), xy(0, -1))
  swimmer = floes[index].center + outward * 130.0
  perch = landing_from(swimmer.x, swimmer.y, Lagoon { floes }).perch
  expect perch.floe == index and distance(perch.spot, outward * 78.0) < 0.3
}

test "the way out turns with its floe" {
  landing = landing_from(330, 450, Lagoon { floes: [quarter_turned(square(300, 300))] })
  expect distance(landing.edge, xy(330, 400)) < 0.3
  expect distance(landing.water, landing.edge + xy(0, 10)) < 0.1
  expect distance(landing.perch.spot, xy(78, -30)) < 0.3
}

test "the side that a ridge bars turns with its floe" {
  lagoon = Lagoon { floes: [quarter_turned(square(300, 300, [east_ridge]))] }
  expect distance(landing_from(450, 300, lagoon).edge, xy(400, 300)) < 0.3
  expect distance(landing_from(330, 450, lagoon).edge, xy(400, 365)) < 0.3
}

test "wherever a swimmer falls in, it reaches a bare floe's nearest point" (x: u8, y: u8) {
  swimmer = xy(F64(x), F64(y)) * 2.5
  past = (swimmer - xy(300, 300)).abs() - 100.0
  gap = if past.x < 0.0 and past.y < 0.0 {
    -max(past.x, past.y)
  } else {
    past.max(xy(0, 0)).length()
  }

  landing = landing_from(swimmer.x, swimmer.y, Lagoon { floes: [square(300, 300)] })
  expect distance(landing.edge, swimmer).is_near(gap, 1e-9)
}

test "an edge with a ridge isn't free" {
  lagoon = Lagoon { floes: [square(200, 300), square(500, 300, [west_ridge])] }
  expect landing_from(385, 300, lagoon).perch.floe == 0
}

test "an edge isn't free if the swimmer would have to stand on a ridge" {
  // This is 40 from the rim, so it bars the standing spot and not the edge itself.
  inland = Segment { from: xy(60, -20), to: xy(60, 20) }
  landing = landing_from(350, 301, Lagoon { floes: [square(200, 300, [inland])] })

  // At 18 to the east of the ridge, a spot has to be 17.3 past its end to be 25 from it.
  expect landing.perch.spot.x == 78.0 and 37.3 <= landing.perch.spot.y <= 37.4
}

test "an edge isn't free if the swimmer would have to climb over a ridge" {
  // This ends on the rim, 24 from the middle of it, and leaves room to stand beyond.
  on_rim = Segment { from: xy(100, -90), to: xy(100, -24) }
  landing = landing_from(350, 280, Lagoon { floes: [square(200, 300, [west_ridge, on_rim])] })
  expect landing.edge.x == 300.0 and 301.0 <= landing.edge.y <= 301.01
}

test "an edge isn't free if another penguin stands there" {
  other = Perch { floe: 0, spot: xy(78, 0) }
  landing = landing_from(350, 301, Lagoon { floes: [square(200, 300)] }, [other])
  expect 34.0 <= landing.perch.spot.y <= 34.01
}

test "a swimmer keeps clear of the whole family, whatever order they're in" {
  family = [xy(-60, 0), xy(78, 0), xy(78, 40)].map(spot => Perch { floe: 0, spot })
  others = each(family, family.reversed())
  landing = landing_from(350, 301, Lagoon { floes: [square(200, 300)] }, others)
  expect -34.01 <= landing.perch.spot.y <= -34.0
}

test "an edge that's jammed against a floe or a rock isn't free" {
  jammed = Lagoon { floes: [square(200, 300), square(402, 300)] }
  expect landing_from(300, 310, jammed).edge.y == 400.0
  rocky = Lagoon { floes: [square(200, 300)], rocks: [Rock { center: xy(330, 300), radius: 30 }] }
  expect 334.6 <= landing_from(300, 301, rocky).edge.y <= 334.7
}

test "an edge that's partly jammed is free from where the other floe ends" {
  lagoon = Lagoon { floes: [square(200, 300), square(402, 260)] }
  expect distance(landing_from(300, 340, lagoon).edge, xy(300, 360)) < 0.01
}

test "an edge that's pressed into the slush isn't free" {
  lagoon = Lagoon { floes: [square(1100, 300)] }
  expect landing_from(1202, 310, lagoon).edge.y == 400.0
}

test "an edge that the next floe's ridge leans over isn't free" {
  // There's water to swim in between them, but the ridge is only 22 from the first floe's rim.
  lagoon = Lagoon { floes: [square(200, 300), square(412, 300, [west_ridge])] }
  expect landing_from(306, 310, lagoon).edge.y == 400.0
}

test "an edge isn't free if the swimmer would have to climb through a penguin on the rim" {
  on_rim = Perch { floe: 0, spot: xy(100, 4) }
  landing = landing_from(350, 320, Lagoon { floes: [square(200, 300)] }, [on_rim])
  expect 338.0 <= landing.edge.y <= 338.01
}

test "a floe that's ridged all round has no way up" {
  north = Segment { from: xy(-90, -90), to: xy(90, -90) }
  south = Segment { from: xy(-90, 90), to: xy(90, 90) }
  lagoon = Lagoon { floes: [square(200, 300, [north, east_ridge, south, west_ridge])] }
  expect nearest_free_landing(lagoon, [], xy(400, 300)) is none
}
