// What the lagoon shows, and what a pointer does there, while the editor is open.
import ../picture/ice { draw_ice }
import ../picture/palette { palette_of }
import ../picture/pen { Pen }
import ../picture/sea { draw_sea, draw_snowfall }
import ../picture/sketch { draw_sketch }
import ../screen { Gesture, Look }
import ../viewport
import ./dragging
import ./editor
import ./wording { describe_plan }

live sky = editor.plan.sky
live palette = palette_of(@sky)
live camera = viewport.centered

// A drag anywhere moves a piece, even one on open water.
pub live look = Look {
  sky: @sky,
  camera: @camera,
  description: describe_plan(editor.plan),
  is_grabbable: true,
}

pub fn handle_pointer(gesture: Gesture, event: PointerEvent) {
  match gesture {
    :press => dragging.press(event, @camera)
    :move => dragging.move(event, @camera)
    :release => dragging.release(event)
    :cancel => dragging.cancel()
  }
}

pub fn draw(pen: Pen, seconds: F64) {
  draw_sea(pen, @camera, @sky, editor.lagoon.currents, seconds)
  draw_ice(pen, @camera, @palette, editor.lagoon, seconds)
  draw_sketch(pen, @camera, editor.plan, editor.lagoon, editor.troubles, editor.chosen, seconds)
  draw_snowfall(pen, @camera, seconds)
}
