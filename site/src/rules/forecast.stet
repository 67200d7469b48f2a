// How a launch will end. It's found by playing the turn on a copy, so it can't be wrong.
import ./aim { Aim }
import ./game { Game }
import ./slide { Stop }

pub data Forecast { aim: Aim, stop: Stop, after: Game }

// This is none if the game wouldn't allow the launch.
pub fn forecast(take game: Game, aim: Aim) -> Forecast? {
  claim (result is none) == not old game.can_launch()

  // A whole turn costs one if the slide ends on the ice, and exactly one more if it ends in the
  // water.
  claim if result is some(outlook) {
    outlook.after.is_at_rest
      and outlook.after.turns()
        == old game.turns() + (if outlook.stop.perch is none { 2 } else { 1 })
  }

  if not game.launch(aim) { return none }
  var stop: Stop? = none
  while not game.is_at_rest {
    invariant (stop is none) == (game.motion is :sliding(_))
    invariant game.launches + game.swims
      == old game.launches
        + old game.swims
        + (if stop is some(end) and end.perch is none { 2 } else { 1 })

    if game.tick() is some(:stopped(found)) { stop = found }
  }

  Forecast { aim, stop: stop else panic("every slide stops"), after: game }
}
