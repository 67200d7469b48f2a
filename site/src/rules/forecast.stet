// How a launch will end. It's found by playing the turn on a copy, so it can't be wrong.
import ./aim { Aim }
import ./game { Game }
import ./slide { Stop }

pub data Forecast { aim: Aim, stop: Stop, after: Game }

// This is none if the game wouldn't allow the launch.
pub fn forecast(take game: Game, aim: Aim) -> Forecast? {
  claim (result is none) == not old game.can_launch()

  // A whole turn costs one if the slide ends on the ice, and exactly one more if it ends in the
  // water.
  claim if result is some(outlook) {
    outlook.after.is_at_rest
      and outlook.after.turns()
        == old game.turns() + (if outlook.stop.perch is none { 2 } else { 1 })
  }

  if not game.launch(aim) { return none }
  var stop: Stop? = none
  while not game.is_at_rest {
    invariant (stop is none) == (game.motion is :sliding(_))
    invariant game.launches + game.swims
      == old game.launches
        + old game.swims
        + (if stop is some(end) and end.perch is none { 2 } else { 1 })

    if game.tick() is some(:stopped(found)) { stop = found }
  }

  Forecast { aim, stop: stop else panic("every slide stops"), after: game }
}

// This is none if the game would refuse one of the launches.
pub spec fn played(start: Game, launches: [Aim]) -> Game? {
  last = launches.last() else return start
  before = try played(start, launches[..launches.size - 1])
  if not (0 <= last.penguin < before.penguins.size) { return none }
  forecast(before, last).map(outlook => outlook.after)
}

pub proof fn refusal_is_final(start: Game, launches: [Aim], count: Int) {
  require 0 <= count <= launches.size and played(start, launches[..count]) is none
  claim played(start, launches) is none

  if count < launches.size {
    refusal_is_final(start, launches[..launches.size - 1], count)
  }
}

// This is none unless the game takes every launch, and the last one gathers the family.
pub fn turns_to_win(start: Game, launches: [Aim]) -> Int? {
  claim match played(start, launches) {
    some(ending) => if ending.is_gathered() { result == ending.turns() } else { result is none }
    none => result is none
  }

  var game = start
  for at, aim in launches {
    invariant identical(played(start, launches[..at]), some(game))

    if not (0 <= aim.penguin < game.penguins.size) or not game.can_launch() {
      proof refusal_is_final(start, launches, at + 1)
      return none
    }

    game = (forecast(game, aim) else panic("it can launch")).after
  }

  if game.is_gathered() { game.turns() } else { none }
}
