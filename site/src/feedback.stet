// Marks what happens in the game with something to see.
import ./picture/effects { Effects }
import ./rules/game { Event, Game }

pub var effects = Effects()

pub fn clear() { @effects = Effects() }

pub fn age(seconds: F64) { @effects.age(seconds) }

pub fn after_launch(game: Game) { @effects.chip_ice(game.point_of(game.mover)) }

pub fn after_tick(game: Game, event: Event?) {
  point = game.point_of(game.mover)
  if game.motion is :sliding(_) { @effects.leave_track(point) }
  happened = event else return
  match happened {
    :stopped(stop) => {
      if stop.hit is not none { @effects.chip_ice(point) }
      if stop.perch is none { @effects.splash(point) }
    }
    :climbed_out => @effects.ripple(point)
  }

  if game.is_gathered() { celebrate(game) }
}

fn celebrate(game: Game) {
  for penguin in 0..game.penguins.size { @effects.rejoice(game.point_of(penguin)) }
}
