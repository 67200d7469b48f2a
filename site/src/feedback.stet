// Marks what happens in the game with something to see and hear.
import ./picture/effects { Effects }
import ./rules/game { Event, Game }
import ./rules/slide { Stop }
import ./sound

pub var effects = Effects()

pub fn clear() { @effects = Effects() }

pub fn age(seconds: F64) { @effects.age(seconds) }

pub fn after_launch(game: Game) {
  @effects.chip_ice(game.point_of(game.mover))
  sound.launch(game.penguins[game.mover].member.mass)
}

pub fn after_tick(game: Game, event: Event?) {
  point = game.point_of(game.mover)
  if game.motion is :sliding(_) { @effects.leave_track(point) }
  happened = event else return
  match happened {
    :stopped(stop) => mark_stop(stop)
    :climbed_out => {
      @effects.ripple(point)
      sound.hop()
    }
  }

  if game.is_gathered() { celebrate(game) }
}

fn mark_stop(stop: Stop) {
  if stop.hit is some(hit) {
    @effects.chip_ice(stop.point)
    if hit.obstacle == :ridge { sound.crunch() } else { sound.bump() }
  }

  if stop.perch is none {
    @effects.splash(stop.point)
    sound.splash()
  }
}

fn celebrate(game: Game) {
  sound.fanfare()
  for penguin in 0..game.penguins.size { @effects.rejoice(game.point_of(penguin)) }
}
