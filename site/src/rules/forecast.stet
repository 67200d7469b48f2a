// How a launch will end. It's found by playing the turn on a copy, so it can't be wrong.
import ./aim { Aim }
import ./game { Game }
import ./slide { Stop }

pub data Forecast { aim: Aim, stop: Stop, after: Game }

// This is none if the game wouldn't allow the launch.
pub fn forecast(take game: Game, aim: Aim) -> Forecast? {
  if not game.launch(aim) { return none }
  var stop: Stop? = none
  while not game.is_at_rest {
    if game.tick() is some(:stopped(found)) { stop = found }
  }

  Forecast { aim, stop: stop else panic("every slide stops"), after: game }
}
