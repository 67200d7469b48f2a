// What's drawn while the player aims: the slide, the recoil, and where everything will end up.
import browser
import ../rules/floe { Floe }
import ../rules/forecast { Forecast }
import ../rules/game { Game }
import ../rules/geometry { Vector, distance, xy }
import ./camera { Camera }
import ./figure { Pose, draw_upright, scarf_color }
import ./pen {
  Pen, angle_of, draw_label, fill_circle, fill_shape, placed, stroke_circle, stroke_line,
  stroke_shape,
}

// Each of these has to show against both snow and sea.
const dry_color = "#ffb100"
const wet_color = "#ff5f57"
const ice_color = "#22c3e6"

pub fn draw_chosen_ring(pen: Pen, game: Game, penguin: Int, seconds: F64) {
  color = scarf_color(game.penguins[penguin].member)
  placed(pen, game.point_of(penguin), seconds * 0.7, () => {
    fill_circle(pen, xy(0, 0), 33, "{color}22")
    pen.set_line_dash([12.0, 8.7])
    stroke_circle(pen, xy(0, 0), 33, color, 3)
  })
}

// A fingertip that makes the first drag over and over, until the player tries it.
pub fn draw_sample_drag(pen: Pen, start: Vector, direction: Vector, seconds: F64) {
  share = min(1.0, (seconds / 1.6 + 1.0).floor_mod(1.6))
  tip = start + direction * (380.0 * share * share * (3.0 - 2.0 * share))
  stroke_dots(pen, start, tip, dry_color)
  fill_circle(pen, tip, 22, "{dry_color}50")
  fill_circle(pen, tip, 11, dry_color)
}

fn stroke_dots(pen: Pen, from: Vector, to: Vector, color: Str) {
  pen.save()
  pen.set_line_dash([1, 9])
  stroke_line(pen, [from, to], color, 4)
  pen.restore()
}

pub fn draw_guide(pen: Pen, camera: Camera, game: Game, outlook: Forecast) {
  for i, floe in outlook.after.lagoon.floes {
    if has_moved(game.lagoon.floes[i], floe) { draw_ghost_floe(pen, floe) }
  }

  Forecast { aim, stop, after } = outlook
  (start, end) = (game.point_of(aim.penguin), after.point_of(aim.penguin))
  color = if stop.perch is none { wet_color } else { dry_color }
  stroke_line(pen, [start, stop.point], "{color}30", 30)
  stroke_line(pen, [start, stop.point], color, 4)
  fill_circle(pen, stop.point, 7, color)
  stroke_dots(pen, stop.point, end, color)

  // The push and the recoil are equal and opposite, and so are their arrows.
  push = aim.direction() * (50.0 + 6.0 * F64(aim.strength))
  draw_arrow(pen, start, push, color)
  draw_arrow(pen, start, -push, ice_color)

  placed(pen, end, -camera.angle(), () => {
    pen.global_alpha = 0.35
    draw_upright(pen, game.penguins[aim.penguin].member, Pose {})
  })

  if stop.perch is none {
    placed(pen, stop.point, -camera.angle(), () => draw_splash_warning(pen))
  }
}

fn has_moved(before: Floe, after: Floe) -> Bool {
  before.outline.corners().any(spot => distance(before.point_of(spot), after.point_of(spot)) > 6.0)
}

fn draw_ghost_floe(pen: Pen, floe: Floe) {
  placed(pen, floe.center, angle_of(floe.facing), () => {
    fill_shape(pen, floe.outline.corners(), "rgb(190 240 255 / 0.13)")
    for ridge in floe.ridges {
      stroke_line(pen, [ridge.from, ridge.to], "{ice_color}70", 11)
    }

    pen.set_line_dash([9, 8])
    stroke_shape(pen, floe.outline.corners(), ice_color, 2.5)
  })
}

fn draw_arrow(pen: Pen, from: Vector, reach: Vector, color: Str) {
  tip = reach.length()
  neck = tip - 19.0
  corners = [
    xy(22, -4),
    xy(neck, -6),
    xy(neck, -14),
    xy(tip, 0),
    xy(neck, 14),
    xy(neck, 6),
    xy(22, 4),
  ]
  placed(pen, from, angle_of(reach), () => {
    stroke_shape(pen, corners, "#fff", 4)
    fill_shape(pen, corners, color)
  })
}

fn draw_splash_warning(pen: Pen) {
  stroke_circle(pen, xy(0, 0), 27, "{wet_color}90", 2.5)
  fill_circle(pen, xy(0, 0), 20, wet_color)
  draw_label(pen, "+1", 19, wet_color)
}
