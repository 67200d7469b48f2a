import random
import ../rules/aim { Aim, Heading, Strength }
import ../rules/forecast { forecast }
import ./referee { play_fair_turn }
import ../rules/game { Game }

test "every level can be won in its par, and no sooner along that route" {
  level = levels[each(0..levels.size)]
  var game = level.start()
  for aim in level.route {
    game = (forecast(game, aim) else panic("it was won early")).after
  }

  expect game.is_gathered() and game.turns() == level.par
}

test "every level starts with its penguins on the ice, and no floe touching anything" {
  level = levels[each(0..levels.size)]
  for penguin in level.penguins {
    expect level.lagoon.floes[penguin.perch.floe].outline.contains(penguin.perch.spot)
  }

  var lagoon = copy level.lagoon
  lagoon.drift()
  expect lagoon == level.lagoon
}

test "any launch keeps the rules, is over in ten seconds, and leaves everyone on sound ice" (
  index: u8,
  launches: [(u8, Heading, Strength); 4],
) {
  set_time_limit(120s)
  var game = levels[Int(index) % levels.size].start()
  for (penguin, heading, strength) in launches {
    if not play_fair_turn(
      edit game,
      level.aim(Int(penguin) % game.penguins.size, heading, strength),
    ) {
      break
    }
  }
}

// It takes a long game to turn the floes, jam them together and crowd the rims.
test "so does every launch of some long games on each level" {
  set_time_limit(120s)
  index = each(0..levels.size)
  var rng = random.new(index)
  for _ in 0..10 {
    var game = levels[index].start()
    for _ in 0..20 {
      launch = level.aim(rng.below(game.penguins.size), rng.below(360), 1 + rng.below(10))
      if not play_fair_turn(edit game, launch) { break }
    }
  }
}

fn after_fair_turns(title: Str, launches: [Aim]) -> Game {
  var game = (levels.first_where(level => level.title == title) else panic("no such level")).start()
  for launch in launches { expect play_fair_turn(edit game, launch) }
  game
}

test "swims that once came out through a penguin, from the slush and under a ridge" {
  _ = after_fair_turns("Stepping Stone", [level.aim(1, 31, 4), level.aim(2, 55, 10)])
  _ = after_fair_turns("Open Flippers", [
    level.aim(2, 52, 9), level.aim(1, 203, 2), level.aim(4, 179, 9), level.aim(1, 28, 6),
  ])
  _ = after_fair_turns("Slow Boat", [
    level.aim(0, 357, 3), level.aim(3, 266, 2), level.aim(4, 147, 2), level.aim(3, 7, 7),
  ])
}
