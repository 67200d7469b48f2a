// Moving pieces with a mouse or a finger. A press on open water keeps the piece that's chosen, so
// on a small screen one can be moved without a finger hiding it.
import ../levels/plan { Piece }
import ../picture/camera { Camera }
import ../pointer { chest_height, point_of }
import ../rules/geometry { Vector, distance }
import ./editor

// In the lagoon's units.
const penguin_reach = 32.0

// These are in pixels, since a finger is the same size on any screen.
const least_penguin_reach = 12.0
const largest_miss = 12.0
const largest_wobble = 4.0

data Drag { pointer_id: Int, start: Vector, has_moved: Bool = false }

var drag: Drag? = none

pub fn press(event: PointerEvent, camera: Camera) {
  if event.button != 0 or (@drag is some(held) and held.pointer_id != event.id) { return }
  point = point_of(event, camera)
  if piece_at(point, camera) is some(piece) { editor.choose(piece) }
  @drag = Drag { pointer_id: event.id, start: point }
}

pub fn move(event: PointerEvent, camera: Camera) {
  held = @drag else return
  if held.pointer_id != event.id { return }
  offset = point_of(event, camera) - held.start
  if not held.has_moved and offset.length() * camera.scale < largest_wobble { return }
  @drag = Drag { ..held, has_moved: true }
  editor.pull_to(offset.x.round().to_int_clamped(), offset.y.round().to_int_clamped())
}

pub fn release(event: PointerEvent) {
  if @drag?.pointer_id != event.id { return }
  @drag = none
  editor.let_go()

  // Unlike a mouse, a finger that drags would leave the keys in the title field.
  Window.focus("lagoon")
}

pub fn cancel() {
  @drag = none
  editor.cancel_pull()
}

// As in the game, a button takes over from a drag, and so does leaving the window.
task cancel_on_click_or_blur {
  loop {
    await Window.wait_for(["click", "blur"])
    cancel()
  }
}

// Penguins come first, and then rocks, since they may be on a floe.
fn piece_at(point: Vector, camera: Camera) -> Piece? {
  near = editor.plan.pieces()
    .map(piece => (piece, gap_to(piece, point, camera)))
    .filter(
      ((piece, gap)) => gap
        <= (if piece is :penguin(_) { 0.0 } else { largest_miss / camera.scale })
    )
  near
    .min_by(
      ((piece, gap)) => (
        max(gap, 0.0),
        layer_of(piece),
        piece != editor.chosen and piece is :floe(_),
        gap,
      )
    )
    .map(((piece, _)) => piece)
}

table layer_of(piece: Piece) -> Int {
  :penguin(_) => 0
  :rock(_)    => 1
  :floe(_)    => 2
}

// This is negative for a point that's on the piece.
fn gap_to(piece: Piece, point: Vector, camera: Camera) -> F64 {
  center = editor.plan.point_of(piece)
  match piece {
    :penguin(_) => distance(center - camera.down() * chest_height, point)
      - max(penguin_reach, least_penguin_reach / camera.scale)
    :rock(i) => distance(center, point) - editor.lagoon.rocks[i].radius
    :floe(i) => {
      floe = editor.lagoon.floes[i]
      spot = floe.spot_of(point)
      to_rim = floe.outline.side_nearest_to(spot).segment.distance_to(spot)
      if floe.covers(point) { -to_rim } else { to_rim }
    }
  }
}
