// The family, each in the pose that suits what it's doing.
import browser
import math { pi }
import ../rules/family { Member }
import ../rules/game { Game, climb_ticks }
import ../rules/geometry { xy }
import ../rules/slide { Slide, skim_ticks }
import ./camera { Camera }
import ./figure { Pose, draw_head, draw_prone, draw_upright }
import ./layout { Extent, Span }
import ./pen { Pen, angle_of, fill_oval, placed }

const shadow = "rgb(20 60 110 / 0.22)"

// How far the largest penguin reaches as it cheers: left and up, and then right and down.
const cheering_reach = [xy(-44, -69), xy(44, 17)]

// The pixels that the cheering family takes up.
pub fn family_extent(camera: Camera, game: Game) -> Extent {
  corners = List
    .filled_by(game.penguins.size, i => camera.pixel_of(game.point_of(i)))
    .flat_map(feet => cheering_reach.map(reach => feet + reach * camera.scale))
  Extent {
    across: span_of(corners.map(corner => corner.x)),
    down: span_of(corners.map(corner => corner.y)),
  }
}

fn span_of(places: [F64]) -> Span {
  sorted = places.sorted()
  Span {
    from: sorted[0].floor().to_int_clamped(),
    to: sorted[sorted.size - 1].ceil().to_int_clamped(),
  }
}

pub fn draw_penguins(pen: Pen, camera: Camera, game: Game, seconds: F64) {
  far_to_near =
    List.filled_by(game.penguins.size, i => i).sorted_by(i => game.point_of(i).dot(camera.down()))

  // Each has its own clock, so that they don't blink and sway in step.
  for index in far_to_near {
    draw_penguin(pen, camera, game, index, seconds + F64(index) * 1.37)
  }
}

fn draw_penguin(pen: Pen, camera: Camera, game: Game, index: Int, seconds: F64) {
  member = game.penguins[index].member
  point = game.point_of(index)
  upright = -camera.angle()
  is_diving = game.lagoon.floe_at(point) is not none or game.lagoon.has_rock_near(point, 0)
  match game.motion_of(index) {
    :standing if game.is_gathered() =>
      placed(pen, point, upright, () => draw_cheering(pen, member, seconds))
    :standing => placed(pen, point, upright, () => draw_waiting(pen, member, seconds))
    :sliding(slide) => draw_sliding(pen, camera, member, slide, seconds)
    :treading(_) => placed(pen, point, upright, () => {
      if is_diving { pen.global_alpha = 0.2 }
      draw_treading(pen, member, seconds)
    })
    :swimming(_, landing) => placed(pen, point, angle_of(landing.water - point), () => {
      pen.global_alpha = if is_diving { 0.15 } else { 0.6 }
      draw_prone(pen, member, (seconds * 18.0).sin())
    })
    :climbing(ticks, _) => placed(pen, point, upright, () => {
      draw_hopping(pen, member, Pose { flap: 1.2 }, 20.0 * arch(ticks, climb_ticks))
    })
  }
}

// Rises from 0 to 1 and falls back, as the ticks go by.
fn arch(ticks: Int, of: Int) -> F64 { (pi * F64(ticks) / F64(of)).sin() }

pub fn draw_waiting(pen: Pen, member: Member, seconds: F64) {
  pose = Pose {
    gaze: (3.0 * (seconds * 0.6).sin()).clamp(-1.0, 1.0),
    flap: 0.08 * (seconds * 2.2).sin(),
    is_blinking: seconds.floor_mod(4.3) > 4.17,
  }

  pen.rotate(0.035 * (seconds * 1.7).sin())
  draw_hopping(pen, member, pose, 0)
}

fn draw_cheering(pen: Pen, member: Member, seconds: F64) {
  pose = Pose { flap: 1.3 + 0.6 * (seconds * 14.0).sin() }
  draw_hopping(pen, member, pose, 14.0 * (seconds * 5.0).sin().abs())
}

fn draw_hopping(pen: Pen, member: Member, pose: Pose, height: F64) {
  fill_oval(pen, 0, 9, 19, 7, shadow)
  pen.translate(0, -height)
  draw_upright(pen, member, pose)
}

fn draw_sliding(pen: Pen, camera: Camera, member: Member, slide: Slide, seconds: F64) {
  angle = angle_of(slide.velocity)
  lift = camera.down() * (-20.0 * arch(slide.ticks_over_water, skim_ticks))
  placed(pen, slide.point + camera.down() * 5.0, angle, () => fill_oval(pen, -5, 0, 27, 14, shadow))
  placed(pen, slide.point + lift, angle, () => draw_prone(pen, member, (seconds * 30.0).sin()))
}

fn draw_treading(pen: Pen, member: Member, seconds: F64) {
  bob = (seconds * 6.0).sin()
  fill_oval(pen, 0, 7, 22.0 + 2.0 * bob, 9.0 + bob, "rgb(255 255 255 / 0.4)")
  pen.translate(0, 24.0 + 1.5 * bob)
  draw_head(pen, member, Pose { gaze: (seconds * 5.0).sin() })
}
