import ../rules/aim { Aim, Heading, Strength }
import ../rules/floe { Floe }
import ../rules/forecast { forecast }
import ../rules/game { Game }
import ../rules/geometry { Vector }
import ../rules/lagoon { shore }

test "every level can be won in its par, and no sooner along that route" {
  level = levels[each(0..levels.size)]
  var game = level.start()
  for aim in level.route {
    game = (forecast(game, aim) else panic("it was won early")).after
  }

  expect game.is_gathered() and game.turns() == level.par
}

test "every level starts with its penguins on the ice, and no floe touching anything" {
  level = levels[each(0..levels.size)]
  for penguin in level.penguins {
    expect level.lagoon.floes[penguin.perch.floe].outline.contains(penguin.perch.spot)
  }

  var lagoon = copy level.lagoon
  lagoon.drift()
  expect lagoon == level.lagoon
}

// A floe may graze another or the shore, by less than the raggedness that it's drawn with.
const graze = 3.0

fn expect_sound_ice(game: Game) {
  floes = game.lagoon.floes
  for penguin in game.penguins {
    expect floes[penguin.perch.floe].outline.contains(penguin.perch.spot)
  }

  for i, floe in floes {
    for corner in floe.outline.corners().map(spot => floe.point_of(spot)) {
      expect shore.sides.all(side => side.depth_of(corner) > -graze)
      for j, other in floes { expect i == j or not is_deep_inside(other, corner) }
    }
  }
}

fn is_deep_inside(floe: Floe, point: Vector) -> Bool {
  floe.outline.sides.all(side => side.depth_of(floe.spot_of(point)) > graze)
}

test "any launch is over in ten seconds, costs one turn or two, and leaves everyone on sound ice" (
  level: u8,
  launches: [(u8, Heading, Strength); 4],
) {
  set_time_limit(120s)
  var game = levels[Int(level) % levels.size].start()
  for (penguin, heading, strength) in launches {
    turns_before = game.turns()
    if not game.launch(Aim { penguin: Int(penguin) % game.penguins.size, heading, strength }) {
      break
    }

    var was_wet = false
    for _ in 0..1200 {
      _ = game.tick()
      was_wet = was_wet or game.motion.is_wet()
    }

    expect game.is_at_rest
    expect game.turns() - turns_before == (if was_wet { 2 } else { 1 })
    expect_sound_ice(game)
  }
}
