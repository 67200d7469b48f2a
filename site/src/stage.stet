// The canvases, which fill the window, and the loop that keeps them up to date.
import browser
import ./editor/dragging
import ./editor/editor
import ./editor/wording { describe_plan }
import ./feedback
import ./play
import ./pointer
import ./result_layout
import ./viewport
import ./words { describe_lagoon }
import ./picture/backdrop { draw_backdrop }
import ./picture/guide { draw_chosen_ring, draw_guide, draw_sample_drag }
import ./picture/ice { draw_ice }
import ./picture/palette { palette_of }
import ./picture/pen { Pen }
import ./picture/penguins { draw_penguins }
import ./picture/sea { draw_sea, draw_snowfall }
import ./picture/sketch { draw_sketch }
import ./rules/geometry { xy }

// More pixels than this cost time, and nobody can see them.
const sharpest_ratio = 2.0

// A hidden tab gets no frames, so a long gap counts as a short one.
const longest_frame_seconds = 0.25

live camera = if play.is_won and not editor.is_open {
  result_layout.camera
} else {
  viewport.centered
}

live sky = if editor.is_open { editor.plan.sky } else { play.course.plan().sky }
live palette = palette_of(@sky)

pub view Stage() {
  // A new key replaces the canvas, so it's painted again.
  <canvas
    key="{viewport.size.width} {viewport.size.height} {@camera.shift.x} {@camera.shift.y} {@sky.name}"
    aria-hidden="true"
    on.mount={paint_backdrop(element)}
  ></canvas>
  <canvas
    id="lagoon"
    tabindex="-1"
    role="img"
    aria-label={
      if editor.is_open { describe_plan(editor.plan) } else { describe_lagoon(play.game) }
    }
    class.grabbable={editor.is_open or pointer.is_over_penguin}
    on.pointerdown={
      if editor.is_open { dragging.press(event, @camera) } else { pointer.press(event, @camera) }
    }
    on.pointermove={
      if editor.is_open { dragging.move(event, @camera) } else { pointer.move(event, @camera) }
    }
    on.pointerup={if editor.is_open { dragging.release(event) } else { pointer.release(event) }}
    on.pointercancel={if editor.is_open { dragging.cancel() } else { pointer.cancel() }}
    on.mount={await animate(element)}
  ></canvas>
}

fn paint_backdrop(canvas: HTMLCanvasElement) {
  pen = canvas.get_context("2d") else return
  prepare(pen)
  draw_backdrop(pen, @camera, @palette)
}

fn animate(canvas: HTMLCanvasElement) {
  pen = canvas.get_context("2d") else return
  var last_frame = await Window.next_frame()
  loop {
    prepare(pen)

    // For someone who has asked for less motion, the scenery's clock stands still.
    is_calm = Window.matches_media("(prefers-reduced-motion: reduce)")
    seconds = if is_calm { 0.0 } else { last_frame / 1000.0 }
    if editor.is_open { draw_draft(pen, seconds) } else { draw_scene(pen, seconds) }
    now = await Window.next_frame()
    play.advance(min((now - last_frame) / 1000.0, longest_frame_seconds))
    last_frame = now
  }
}

fn draw_scene(pen: Pen, seconds: F64) {
  draw_sea(pen, @camera, @sky, play.game.lagoon.currents, seconds)
  feedback.effects.draw(pen, @camera, :water)
  draw_ice(pen, @camera, @palette, play.game.lagoon, seconds)
  feedback.effects.draw(pen, @camera, :ice)
  if play.game.can_launch() { draw_aiming(pen, seconds) }
  draw_penguins(pen, @camera, play.game, seconds)
  feedback.effects.draw(pen, @camera, :penguins)
  draw_snowfall(pen, @camera, seconds)
}

fn draw_draft(pen: Pen, seconds: F64) {
  draw_sea(pen, @camera, @sky, editor.lagoon.currents, seconds)
  draw_ice(pen, @camera, @palette, editor.lagoon, seconds)
  draw_sketch(pen, @camera, editor.plan, editor.lagoon, editor.troubles, editor.chosen, seconds)
  draw_snowfall(pen, @camera, seconds)
}

fn draw_aiming(pen: Pen, seconds: F64) {
  draw_chosen_ring(pen, play.game, play.chosen, seconds)
  if play.outlook is some(outlook) {
    draw_guide(pen, @camera, play.game, outlook)
  } else if play.course == :numbered(0) and play.game.turns() == 0 {
    sample = play.course.hints()[0]
    draw_sample_drag(pen, play.game.point_of(sample.penguin), sample.direction(), seconds)
  }
}

// Fits a canvas to the window, wipes it, and sets its pen to draw in the lagoon's coordinates.
fn prepare(pen: Pen) {
  ratio = min(window.device_pixel_ratio, sharpest_ratio)
  width = (@camera.size.x * ratio).to_int_clamped()
  height = (@camera.size.y * ratio).to_int_clamped()
  canvas = pen.canvas
  if canvas.width != width { canvas.width = width }
  if canvas.height != height { canvas.height = height }
  pen.reset_transform()
  pen.clear_rect(0, 0, width, height)

  origin = @camera.pixel_of(xy(0, 0)) * ratio
  pen.translate(origin.x, origin.y)
  pen.rotate(@camera.angle())
  pen.scale(@camera.scale * ratio, @camera.scale * ratio)
  pen.line_cap = :round
  pen.line_join = :round
}
