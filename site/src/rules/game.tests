import ./family { Member }
import ./fixtures { east_ridge, square, west_ridge }
import ./floe { Floe }
import ./geometry { Segment, xy }
import ./lagoon { Current }
import ./momentum { Momentum }

const east = Aim { penguin: 0, heading: 90, strength: 8 }

fn penguin(member: Member, floe: Int, x: F64, y: F64) -> Penguin {
  Penguin { member, perch: Perch { floe, spot: xy(x, y) } }
}

// Mabel is near the east edge of a floe at (300, 300), and Pip is out of her way on another.
fn mabel_facing(other: Floe) -> Game {
  Game(Lagoon { floes: [square(300, 300), other] }, [
    penguin(:mabel, 0, 70, -40), penguin(:pip, 1, 0, 60),
  ])
}

fn play(edit game: Game, aim: Aim) {
  expect game.launch(aim)
  while not game.is_at_rest { _ = game.tick() }
}

test "a launch sends the floe the other way, with the penguin's mass times its speed" {
  var game = mabel_facing(square(560, 300))
  expect game.launch(east)
  expect game.lagoon.floes.map(floe => floe.momentum) == [Momentum { x: -480_000 }, Momentum {}]
  expect not game.launch(east) and game.turns() == 1
}

test "for every penguin and every aim, the slide and the recoil balance" {
  (member, mass) =
    each((Member.mabel, 1000.0), (:bruno, 1500.0), (:otto, 1000.0), (:pip, 550.0), (:dot, 550.0))
  lagoon = Lagoon { floes: [square(300, 300), square(900, 300)] }
  for strength in 1..=10 {
    for heading in 0..360 {
      var game = Game(lagoon, [penguin(:pip, 1, 0, 0), penguin(member, 0, 70, -40)])
      expect game.launch(Aim { penguin: 1, heading, strength })
      angle = F64(heading).to_radians()
      velocity = xy(angle.sin(), -angle.cos()) * F64(160 + 40 * strength)

      // The square weighs 3,400, and its moment of inertia is 34 million.
      floe = game.lagoon.floes[0]
      expect (floe.velocity() * 3400.0 + velocity * mass).length() < 1.0
      expect (floe.spin * 34e6 + xy(70, -40).cross(velocity * mass)).abs() < 100.0
      _ = game.tick()
      expect distance(game.point_of(1), xy(370, 260) + velocity / 120.0) < 1e-4
    }
  }
}

test "hitting a ridge carries its floe along and turns it" {
  var game = mabel_facing(square(560, 300, [east_ridge]))
  play(edit game, east)
  expect game.lagoon.floes[0].center.x.is_near(300.0 - 64.0, 1.0)
  expect game.lagoon.floes[1].center.x.is_near(560.0 + 64.0, 1.0)
  expect game.lagoon.floes[0].facing.y < -0.1 and game.lagoon.floes[1].facing.y > 0.1
  expect game.is_gathered() and game.turns() == 1
  expect not game.launch(east)
}

test "a swim costs one extra turn, and ends at the nearest free edge" {
  var game = mabel_facing(square(900, 300))
  play(edit game, east)
  expect (game.launches, game.swims, game.turns()) == (1, 1, 2)
  expect game.penguins[0].perch.floe == 0 and not game.is_gathered()

  game = mabel_facing(square(680, 300))
  play(edit game, east)
  expect game.turns() == 2 and game.is_gathered()
  expect distance(game.point_of(0), xy(602, 260)) <= 3.0
}

test "hitting a ridge from the water's side shoves its floe, and costs just the one extra turn" {
  var game = mabel_facing(square(580, 300, [west_ridge]))
  play(edit game, east)
  expect game.lagoon.floes[1].center.x > 640.0 and game.turns() == 2
}

test "the family isn't gathered while one of them is still sliding over the floe" {
  var game = mabel_facing(square(560, 300, [east_ridge]))
  expect game.launch(east)
  while game.tick() is none { expect not game.is_gathered() }
  expect game.is_gathered()
}

test "two out of three isn't a gathering, even on floes that touch" {
  family = [penguin(:mabel, 0, 0, 0), penguin(:pip, 0, 80, 0), penguin(:dot, 1, -80, 0)]
  expect not Game(Lagoon { floes: [square(300, 300), square(500, 300)] }, family).is_gathered()
}

test "with no free edge anywhere, a swimmer goes back to where it stood" {
  ridges = [
    east_ridge,
    west_ridge,
    Segment { from: xy(-90, -90), to: xy(90, -90) },
    Segment { from: xy(-90, 90), to: xy(90, 90) },
  ]
  lagoon = Lagoon { floes: [square(300, 300, ridges), square(900, 300, ridges)] }
  var game = Game(lagoon, [penguin(:mabel, 0, 99, 0), penguin(:pip, 1, 0, 0)])
  play(edit game, east)
  expect game.turns() == 2 and game.penguins[0].perch == Perch { floe: 0, spot: xy(99, 0) }
}

test "a current moves the ice by the same amount each turn, and not in between" {
  var game = mabel_facing(square(1000, 200))
  game.lagoon.currents = [
    Current { path: Segment { from: xy(1000, 0), to: xy(1000, 680) }, reach: 90 },
  ]
  for turn in 1..=2 {
    for _ in 0..100 { _ = game.tick() }
    play(edit game, east)
    expect game.lagoon.floes[1].center.y.is_near(200.0 + 85.0 * F64(turn), 1.0)
  }
}
