// Aiming with a mouse or a finger. A drag that starts on a penguin launches it when it's let go. A
// press anywhere else only aims, so that a stray tap never costs a turn.
import ./picture/camera { Camera }
import ./play
import ./rules/aim { full_strength, heading_of }
import ./rules/geometry { Vector, distance, xy }

// These are in the lagoon's units.
const reach = 50.0
const distance_per_strength = 22.0
pub const chest_height = 16.0

// These are in pixels, since a finger is the same size on any screen.
const least_reach = 32.0
const largest_wobble = 10.0

data Drag { pointer_id: Int, start: Vector, is_from_penguin: Bool }

var drag: Drag? = none

pub var is_over_penguin = false

pub fn press(event: PointerEvent, camera: Camera) {
  if event.button != 0 or (@drag is some(held) and held.pointer_id != event.id) { return }
  point = point_of(event, camera)
  penguin = penguin_near(point, camera)
  @drag = Drag { pointer_id: event.id, start: point, is_from_penguin: penguin is not none }
  if penguin is some(index) { play.choose(index) } else { aim_at(point, camera) }
}

pub fn move(event: PointerEvent, camera: Camera) {
  point = point_of(event, camera)
  @is_over_penguin = penguin_near(point, camera) is not none
  held = @drag else return
  if held.pointer_id != event.id { return }
  is_tap = distance(point, held.start) * camera.scale < largest_wobble
  if held.is_from_penguin and is_tap { play.drop_aim() } else { aim_at(point, camera) }
}

pub fn release(event: PointerEvent) {
  held = @drag else return
  if held.pointer_id != event.id { return }
  @drag = none
  if held.is_from_penguin { play.launch() }
}

pub fn end_drag() { @drag = none }

pub fn cancel() {
  end_drag()
  play.drop_aim()
}

// Like a key, any button on the page takes over from a drag.
task end_drag_on_click {
  loop {
    await Window.wait_for(["click"])
    end_drag()
  }
}

// A button that's let go in another window is never reported.
task cancel_on_blur {
  loop {
    await Window.wait_for(["blur"])
    if @drag is not none { cancel() }
  }
}

pub fn point_of(event: PointerEvent, camera: Camera) -> Vector {
  camera.point_at(xy(event.x / event.width, event.y / event.height) * camera.size)
}

// How far a point is beyond a penguin's reach. Within that, a press picks the penguin up, and
// letting go calls its launch off.
fn pull_on(penguin: Int, point: Vector, camera: Camera) -> F64 {
  chest = play.game.point_of(penguin) - camera.down() * chest_height
  distance(chest, point) - max(reach, least_reach / camera.scale)
}

fn penguin_near(point: Vector, camera: Camera) -> Int? {
  List
    .filled_by(play.game.penguins.size, i => (i, pull_on(i, point, camera)))
    .filter(((_, pull)) => pull <= 0.0)
    .min_by(((_, pull)) => pull)
    .map(((index, _)) => index)
}

fn aim_at(point: Vector, camera: Camera) {
  pull = pull_on(play.chosen, point, camera)
  if pull <= 0.0 { return play.drop_aim() }
  strength = (1.0 + pull / distance_per_strength).to_int_clamped(1, full_strength)
  play.take_aim(heading_of(point - play.game.point_of(play.chosen)), strength)
}
