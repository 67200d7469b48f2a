// What the lagoon shows, and what a pointer does there, during a game or a trial.
import ./feedback
import ./picture/guide { draw_chosen_ring, draw_guide, draw_sample_drag }
import ./picture/ice { draw_ice }
import ./picture/palette { palette_of }
import ./picture/pen { Pen }
import ./picture/penguins { draw_penguins }
import ./picture/sea { draw_sea, draw_snowfall }
import ./play
import ./pointer
import ./result_layout
import ./screen { Gesture, Look }
import ./viewport
import ./words { describe_lagoon }

live sky = play.course.plan().sky
live palette = palette_of(@sky)
live camera = if play.is_won { result_layout.camera } else { viewport.centered }
live description = describe_lagoon(play.game)

pub live look = Look {
  sky: @sky,
  camera: @camera,
  description: @description,
  is_grabbable: pointer.is_over_penguin,
}

pub fn handle_pointer(gesture: Gesture, event: PointerEvent) {
  match gesture {
    :press => pointer.press(event, @camera)
    :move => pointer.move(event, @camera)
    :release => pointer.release(event)
    :cancel => pointer.cancel()
  }
}

pub fn draw(pen: Pen, seconds: F64) {
  draw_sea(pen, @camera, @sky, play.game.lagoon.currents, seconds)
  feedback.effects.draw(pen, @camera, :water)
  draw_ice(pen, @camera, @palette, play.game.lagoon, seconds)
  feedback.effects.draw(pen, @camera, :ice)
  if play.game.can_launch() { draw_aiming(pen, seconds) }
  draw_penguins(pen, @camera, play.game, seconds)
  feedback.effects.draw(pen, @camera, :penguins)
  draw_snowfall(pen, @camera, seconds)
}

fn draw_aiming(pen: Pen, seconds: F64) {
  draw_chosen_ring(pen, play.game, play.chosen, seconds)
  if play.outlook is some(outlook) {
    draw_guide(pen, @camera, play.game, outlook)
  } else if play.course == :numbered(0) and play.game.turns() == 0 {
    sample = play.course.hints()[0]
    draw_sample_drag(pen, play.game.point_of(sample.penguin), sample.direction(), seconds)
  }
}
