import crc
import random
import ../rules/aim as aiming { Aim, Heading, Strength }
import ../rules/forecast { forecast }
import ./chart { chart_for }
import ./level { aim }
import ./referee { play_fair_turn }
import ./samples { pip_against_dot }
import ../rules/game { Game }
import ../rules/family { Penguin }
import ../rules/lagoon { Current }

test "every level can be won in its par, and no sooner along that route" {
  level = levels[each(0..levels.size)]
  var game = level.start()
  for launch in level.route {
    game = (forecast(game, launch) else panic("it was won early")).after
  }

  expect game.is_gathered() and game.turns() == level.par
}

test "every level starts with its penguins on the ice, and no floe touching anything" {
  game = levels[each(0..levels.size)].start()
  for penguin in game.penguins {
    expect game.lagoon.floes[penguin.perch.floe].outline.contains(penguin.perch.spot)
  }

  var lagoon = copy game.lagoon
  lagoon.drift()
  expect lagoon == game.lagoon
}

test "every level starts with its family apart, and room for each of them" {
  game = levels[each(0..levels.size)].start()
  expect game.can_launch() and game.turns() == 0
  for penguin in 0..game.penguins.size { expect room_around(game, penguin) >= 0.0 }
}

fn room_around(game: Game, penguin: Int) -> F64 {
  chart_for(game, penguin).room_at(game.point_of(penguin))
}

test "every floe is convex with its corners clockwise, as the geometry assumes" {
  for floe in levels[each(0..levels.size)].plan.lagoon().floes {
    for side in floe.outline.sides {
      expect floe.outline.corners().all(corner => side.depth_of(corner) > -1e-9)
    }
  }
}

test "no floe has a corner so sharp that a step inland from it leaves the ice" {
  for floe in levels[each(0..levels.size)].plan.lagoon().floes {
    sides = floe.outline.sides
    for i, side in sides {
      expect side.outward.dot(sides[(i + 1) % sides.size].outward) > 0.0
    }
  }
}

test "no two levels share a title, which would make them share a best result" {
  expect Set.of(levels.map(it => it.title)).size == levels.size
}

test "any launch keeps the rules, is over in ten seconds, and leaves everyone on sound ice" (
  index: u8,
  launches: [(u8, Heading, Strength); 4],
) {
  set_time_limit(120s)
  var game = levels[Int(index) % levels.size].start()
  for (penguin, heading, strength) in launches {
    if not play_fair_turn(edit game, aim(Int(penguin) % game.penguins.size, heading, strength)) {
      break
    }
  }
}

// It takes a long game to turn the floes, jam them together and crowd the rims.
test "in long games on each level, every launch keeps the rules" {
  set_time_limit(120s)
  index = each(0..levels.size)
  var rng = random.new(index)
  for _ in 0..10 {
    var game = levels[index].start()
    for _ in 0..20 {
      launch = aim(rng.below(game.penguins.size), rng.below(360), 1 + rng.below(10))
      if not play_fair_turn(edit game, launch) { break }
    }
  }
}

fn after_fair_turns(title: Str, launches: [Aim]) -> Game {
  var game = (levels.first_where(level => level.title == title) else panic("no such level")).start()
  for launch in launches { expect play_fair_turn(edit game, launch) }
  game
}

test "a swimmer doesn't come out through a penguin, from the slush or under a ridge" {
  _ = after_fair_turns("Stepping Stone", [aim(1, 31, 4), aim(2, 55, 10)])
  _ = after_fair_turns("Open Flippers", [
    aim(2, 52, 9), aim(1, 203, 2), aim(4, 179, 9), aim(1, 28, 6),
  ])
  _ = after_fair_turns("Slow Boat", [aim(0, 357, 3), aim(3, 266, 2), aim(4, 147, 2), aim(3, 7, 7)])
}

test "a swimmer finds the nearest edge in a near tie between floes, or by a narrow way out" {
  (title, launch) = each(
    ("First Slide", aim(0, 4, 8)),
    ("Stepping Stone", aim(2, 87, 9)),
    ("Stepping Stone", aim(2, 68, 7)),
  )
  _ = after_fair_turns(title, [launch])
}

test "a penguin on the rim can still leave when another floe's ridge has drifted against it" {
  start = after_fair_turns("Revolving Door", [
    aim(0, 121, 9), aim(1, 218, 3), aim(0, 214, 8), aim(0, 357, 10), aim(2, 203, 3), aim(0, 232, 7),
  ])
  expect room_around(start, 2) < -4.0
  var escapes = 0
  for heading in 0..360 by 30 {
    var game = copy start
    expect play_fair_turn(edit game, Aim { penguin: 2, heading, strength: 5 })
    if room_around(game, 2) >= 0.0 { escapes += 1 }
  }

  expect escapes > 0
}

test "in Slow Boat, a slide that stops inside Dot ends in a swim" {
  var game = after_fair_turns("Slow Boat", pip_against_dot)
  expect game.turns() == 13 and play_fair_turn(edit game, aim(2, 221, 3))
  expect game.turns() == 15 and room_around(game, 2) >= 0.0
}

test "in Chicks First, a slide that stops inside Mabel ends in a swim" {
  var game = after_fair_turns("Chicks First", [
    aim(1, 61, 1), aim(4, 289, 2), aim(0, 222, 10), aim(0, 113, 10), aim(3, 351, 9), aim(4, 289, 1),
    aim(2, 267, 5), aim(4, 329, 2), aim(4, 30, 1), aim(4, 246, 1),
  ])
  expect game.turns() == 17 and play_fair_turn(edit game, aim(0, 130, 10))
  expect game.turns() == 19 and room_around(game, 0) >= 0.0
}

// Kept games and best results were played on these very floes, so a change here loses them.
test "the twelve start just as they always have, to the last digit" {
  var digits = ""
  for game in levels.map(it => it.start()) {
    for floe in game.lagoon.floes {
      spots = floe.outline.corners() + floe.ridges.flat_map(ridge => [ridge.from, ridge.to])
      for spot in spots {
        digits.add("{floe.point_of(spot).x} {floe.point_of(spot).y} ")
      }
    }

    for rock in game.lagoon.rocks { digits.add("{rock.center.x} {rock.center.y} {rock.radius} ") }
    for Current { path, reach } in game.lagoon.currents {
      digits.add("{path.from.x} {path.from.y} {path.to.x} {path.to.y} {reach} ")
    }

    for Penguin { member, perch } in game.penguins {
      digits.add("{member.name} {perch.floe} {perch.spot.x} {perch.spot.y} ")
    }
  }

  expect crc.crc32(0, digits) == 2838469183
}
