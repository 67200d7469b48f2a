import ../rules/forecast { forecast }

test "every level can be won in its par, and no sooner along that route" {
  level = levels[each(0..levels.size)]
  var game = level.start()
  for aim in level.route {
    game = (forecast(game, aim) else panic("it was won early")).after
  }

  expect game.is_gathered() and game.turns() == level.par()
}

test "every level starts with its penguins on the ice, and no floe touching anything" {
  level = levels[each(0..levels.size)]
  for penguin in level.penguins {
    expect level.lagoon.floes[penguin.perch.floe].outline.contains(penguin.perch.spot)
  }

  var lagoon = copy level.lagoon
  lagoon.drift()
  expect lagoon == level.lagoon
}
