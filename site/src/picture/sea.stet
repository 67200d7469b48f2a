// Whatever moves in the water and the air. Only the currents matter to the game.
import browser
import math { pi }
import ../levels/plan { Sky }
import ../rules/geometry { Vector, xy }
import ../rules/lagoon { Current, height, middle, width }
import ./camera { Camera }
import ./palette { Palette, palette_of }
import ./pen {
  Pen, angle_of, fill_circle, fill_oval, fill_shape, noise, placed, stroke, stroke_line,
}

pub fn draw_sea(pen: Pen, camera: Camera, sky: Sky, currents: [Current], seconds: F64) {
  if sky == :night { draw_aurora(pen, seconds) }
  draw_whale(pen, seconds)
  for fish in 0..22 { draw_fish(pen, fish, seconds) }
  for wave in 0..46 { draw_wave(pen, camera, palette_of(sky), wave, seconds) }
  for current in currents { draw_current(pen, current, seconds) }
}

// A looping path that stays inside the lagoon.
fn wander(time: F64) -> Vector {
  middle + xy(500.0 * time.sin(), 250.0 * (time * 1.7 + 1.0).sin())
}

fn swim_at(pen: Pen, time: F64, offset: Vector, draw: fn()) {
  placed(pen, wander(time) + offset, angle_of(wander(time + 0.1) - wander(time - 0.1)), draw)
}

fn draw_whale(pen: Pen, seconds: F64) {
  sway = 9.0 * (seconds * 1.1).sin()
  swim_at(pen, seconds * 0.035 + 3.9, xy(0, 0), () => {
    pen.begin_path()
    for side in [-1.0, 1.0] {
      pen.move_to(105, 0)
      pen.quadratic_curve_to(103, side * 30.0, 48, side * 33.0)
      pen.quadratic_curve_to(34, side * 72.0, -4, side * 86.0)
      pen.quadratic_curve_to(16, side * 56.0, 20, side * 33.0)
      pen.quadratic_curve_to(-40, side * 28.0, -98, side * 6.0 + sway * 0.7)
      pen.quadratic_curve_to(-112, side * 36.0 + sway, -142, side * 42.0 + sway)
      pen.quadratic_curve_to(-134, side * 14.0 + sway, -124, sway)
    }

    pen.fill_style = "rgb(3 16 45 / 0.2)"
    pen.fill()
  })
}

fn draw_fish(pen: Pen, fish: Int, seconds: F64) {
  color = "rgb(200 240 255 / 0.2)"
  school = F64(fish % 2) * 4.4 + 0.9
  flick = 2.0 * (seconds * 9.0 + F64(fish)).sin()
  offset = xy(noise(fish, 1) - 0.5, noise(fish, 2) - 0.5) * 70.0
  swim_at(pen, seconds * 0.09 + school + noise(fish, 3) * 0.2, offset, () => {
    fill_oval(pen, 0, 0, 7, 2.4, color)
    fill_shape(pen, [xy(-6, 0), xy(-12, flick - 3.0), xy(-12, flick + 3.0)], color)
  })
}

// A wave swells and fades, and then comes up somewhere else.
fn draw_wave(pen: Pen, camera: Camera, palette: Palette, wave: Int, seconds: F64) {
  lives = seconds / 5.0 + noise(wave, 0)
  (life, age) = (lives.floor().to_int_clamped(), lives.floor_mod(1.0))
  point = xy(noise(wave, life * 2 + 1) * width + age * 16.0, noise(wave, life * 2 + 2) * height)
  placed(pen, point, -camera.angle(), () => {
    pen.global_alpha = 0.35 * (age * pi).sin()
    pen.begin_path()
    pen.move_to(-16, 0)
    pen.quadratic_curve_to(-6, 3, 0, -3)
    pen.quadratic_curve_to(6, 3, 16, 0)
    stroke(pen, palette.glint, 2)
  })
}

// The lights are reflected as ribbons, each blurred by drawing it faintly at many widths.
fn draw_aurora(pen: Pen, seconds: F64) {
  for ribbon, color in ["60 255 170", "150 110 255", "50 220 230"] {
    phase = seconds * 0.18 + F64(ribbon) * 2.1
    points = List.filled_by(41, step => {
      along = F64(step - 20)
      bend = 55.0 * (along * 0.22 + phase).sin() + 18.0 * (along * 0.5 - phase * 1.6).sin()
      xy(middle.x + along * 50.0, 130.0 + 210.0 * F64(ribbon) - along * 8.0 + bend)
    })

    for layer in 1..=7 {
      stroke_line(pen, points, "rgb({color} / 0.03)", F64(layer * layer) * 3.0 + 16.0)
    }
  }
}

fn draw_current(pen: Pen, current: Current, seconds: F64) {
  length = current.path.length()
  placed(pen, current.path.from, angle_of(current.path.to - current.path.from), () => {
    stroke_line(pen, [xy(0, 0), xy(length, 0)], "rgb(170 230 255 / 0.1)", current.reach * 2.0)
    for streak in 0..(length / 22.0).to_int_clamped() {
      share = (noise(streak, 1) + seconds * 55.0 / length).floor_mod(1.0)
      tip = xy(share * length, (noise(streak, 2) - 0.5) * current.reach * 1.7)
      color = "rgb(215 245 255 / {min(0.45, 2.0 * (share * pi).sin())})"
      stroke_line(pen, [tip + xy(-8, -6), tip, tip + xy(-26, 0), tip, tip + xy(-8, 6)], color, 2)
    }
  })
}

pub fn draw_snowfall(pen: Pen, camera: Camera, seconds: F64) {
  for flake in 0..50 {
    nearness = 0.5 + noise(flake, 5)
    across = noise(flake, 6) + seconds * 0.008 * nearness + 0.008 * (seconds + F64(flake)).sin()
    down = noise(flake, 7) + seconds * 0.03 * nearness
    pixel = xy(across.floor_mod(1.0), down.floor_mod(1.0)) * camera.size
    fill_circle(pen, camera.point_at(pixel), 1.6 * nearness, "rgb(255 255 255 / 0.55)")
  }
}
