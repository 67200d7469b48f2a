// The canvases, which fill the window, and the loop that keeps them up to date. The game and the
// editor share them, so that going from one to the other doesn't blank the picture.
import browser
import ./editor/editor
import ./editor/editor_screen
import ./game_screen
import ./picture/backdrop { draw_backdrop }
import ./picture/palette { palette_of }
import ./picture/pen { Pen }
import ./play
import ./rules/geometry { xy }
import ./screen { Gesture }
import ./viewport

// More pixels than this cost time, and nobody can see them.
const sharpest_ratio = 2.0

// A hidden tab gets no frames, so a long gap counts as a short one.
const longest_frame_seconds = 0.25

live look = if editor.is_open { editor_screen.look } else { game_screen.look }
live camera = @look.camera
live sky = @look.sky

fn handle_pointer(gesture: Gesture, event: PointerEvent) {
  if editor.is_open {
    editor_screen.handle_pointer(gesture, event)
  } else {
    game_screen.handle_pointer(gesture, event)
  }
}

fn draw(pen: Pen, seconds: F64) {
  if editor.is_open { editor_screen.draw(pen, seconds) } else { game_screen.draw(pen, seconds) }
}

pub view Stage() {
  // A new key replaces the canvas, so it's painted again.
  <canvas
    key="{viewport.size.width} {viewport.size.height} {@camera.shift.x} {@camera.shift.y} {@sky.name}"
    aria-hidden="true"
    on.mount={paint_backdrop(element)}
  ></canvas>
  <canvas
    id="lagoon"
    tabindex="-1"
    role="img"
    aria-label={@look.description}
    class.grabbable={@look.is_grabbable}
    on.pointerdown={handle_pointer(:press, event)}
    on.pointermove={handle_pointer(:move, event)}
    on.pointerup={handle_pointer(:release, event)}
    on.pointercancel={handle_pointer(:cancel, event)}
    on.mount={await animate(element)}
  ></canvas>
}

fn paint_backdrop(canvas: HTMLCanvasElement) {
  pen = canvas.get_context("2d") else return
  prepare(pen)
  draw_backdrop(pen, @camera, palette_of(@sky))
}

fn animate(canvas: HTMLCanvasElement) {
  pen = canvas.get_context("2d") else return
  var last_frame = await Window.next_frame()
  loop {
    prepare(pen)

    // For someone who has asked for less motion, the scenery's clock stands still.
    is_calm = Window.matches_media("(prefers-reduced-motion: reduce)")
    draw(pen, if is_calm { 0.0 } else { last_frame / 1000.0 })
    now = await Window.next_frame()
    play.advance(min((now - last_frame) / 1000.0, longest_frame_seconds))
    last_frame = now
  }
}

// Fits a canvas to the window, wipes it, and sets its pen to draw in the lagoon's coordinates.
fn prepare(pen: Pen) {
  ratio = min(window.device_pixel_ratio, sharpest_ratio)
  width = (@camera.size.x * ratio).to_int_clamped()
  height = (@camera.size.y * ratio).to_int_clamped()
  canvas = pen.canvas
  if canvas.width != width { canvas.width = width }
  if canvas.height != height { canvas.height = height }
  pen.reset_transform()
  pen.clear_rect(0, 0, width, height)

  origin = @camera.pixel_of(xy(0, 0)) * ratio
  pen.translate(origin.x, origin.y)
  pen.rotate(@camera.angle())
  pen.scale(@camera.scale * ratio, @camera.scale * ratio)
  pen.line_cap = :round
  pen.line_join = :round
}
