// Floes, their ridges, and rocks. They're seen from above, with a little of their near side
// showing.
import browser
import ../rules/contact { Rock }
import ../rules/floe { Floe }
import ../rules/geometry { Vector, direction, xy }
import ../rules/lagoon { Lagoon }
import ./backdrop { lump }
import ./camera { Camera }
import ./palette { Palette }
import ./pen {
  Pen, angle_of, fill_circle, fill_oval, fill_shape, noise, placed, stroke_line, stroke_shape,
  trace_path,
}

const thickness = 11.0

pub fn draw_ice(pen: Pen, camera: Camera, palette: Palette, lagoon: Lagoon, seconds: F64) {
  rims = List.filled_by(lagoon.floes.size, i => ragged_rim(lagoon.floes[i], i))

  // Each layer is drawn for all the floes, so that one's side never covers another's top.
  for i, rim in rims { draw_underside(pen, camera, palette, rim, seconds + F64(i)) }
  for i, rock in lagoon.rocks { draw_rock(pen, camera, palette, rock, i) }
  for i, floe in lagoon.floes { draw_top(pen, camera, palette, floe, rims[i], i) }
  for floe in lagoon.floes { draw_ridges(pen, camera, floe) }
}

fn ragged_rim(floe: Floe, seed: Int) -> List<Vector> {
  var rim = List<Vector>()
  for side in floe.outline.sides {
    for share in [0.04, 0.27, 0.5, 0.73, 0.96] {
      chip = side.outward * (noise(seed, rim.size) * 5.0 - 1.0)
      rim.push(floe.point_of(side.segment.point_at(share) + chip))
    }
  }

  rim
}

fn draw_underside(pen: Pen, camera: Camera, palette: Palette, rim: [Vector], seconds: F64) {
  placed(pen, camera.down() * (thickness + 9.0), 0.0, () => {
    stroke_shape(pen, rim, "rgb(110 235 240 / 0.1)", 40)
    stroke_shape(pen, rim, "rgb(110 235 240 / 0.18)", 18)
  })

  placed(pen, camera.down() * thickness, 0.0, () => {
    stroke_shape(pen, rim, "rgb(255 255 255 / 0.45)", 7.0 + 2.5 * (seconds * 1.4).sin())
    fill_shape(pen, rim, palette.wall)
  })
}

fn draw_top(pen: Pen, camera: Camera, palette: Palette, floe: Floe, rim: [Vector], seed: Int) {
  top = floe.center - camera.down() * floe.radius
  bottom = floe.center + camera.down() * floe.radius
  snow = pen.create_linear_gradient(top.x, top.y, bottom.x, bottom.y)
  snow.add_color_stop(0.15, palette.snow)
  snow.add_color_stop(1, palette.shaded_snow)
  trace_path(pen, rim)
  pen.fill_style = snow
  pen.fill()
  stroke_shape(pen, rim, palette.snow, 2.5)
  placed(pen, floe.center, angle_of(floe.facing), () => draw_markings(pen, floe, seed))
}

// Cracks and bare patches make it plain when a floe turns.
fn draw_markings(pen: Pen, floe: Floe, floe_seed: Int) {
  for i, side in floe.outline.sides {
    seed = floe_seed * 8 + i
    edge = side.segment.point_at(noise(seed, 1))
    patch = edge * (0.15 + 0.5 * noise(seed, 2))
    size = edge.length() * (0.1 + 0.16 * noise(seed, 3))
    fill_oval(pen, patch.x, patch.y, size, size * 0.45, "rgb(110 175 225 / 0.1)", tilt: -0.4)
    for speck in 4..7 {
      fill_circle(
        pen,
        side.segment.point_at(noise(seed, speck)) * (0.3 + 0.6 * noise(seed, speck + 9)),
        1.3,
        "rgb(90 150 205 / 0.25)",
      )
    }

    if noise(seed, 7) < 0.4 {
      kink = direction(360.0 * noise(seed, 8)) * 6.0
      stroke_line(
        pen,
        [edge, edge * 0.88 + kink, edge * 0.8 - kink, edge * 0.68],
        "rgb(80 150 205 / 0.3)",
        1.4,
      )
    }
  }
}

fn draw_ridges(pen: Pen, camera: Camera, floe: Floe) {
  var shards = List<(Vector, Int)>()
  for ridge in floe.ridges {
    stroke_line(pen, [floe.point_of(ridge.from), floe.point_of(ridge.to)], "#8fc7ea", 17)
    count = (ridge.length() / 17.0).ceil().to_int_clamped(1, 99)
    for step in 0..=count {
      shards.push((floe.point_of(ridge.point_at(F64(step) / F64(count))), shards.size))
    }
  }

  shards.sort_by(((point, _)) => point.dot(camera.down()))
  for (point, seed) in shards {
    placed(pen, point, -camera.angle(), () => draw_shard(pen, seed))
  }
}

fn draw_shard(pen: Pen, seed: Int) {
  half = 10.0 + 4.0 * noise(seed, 1)
  peak = xy(9.0 * noise(seed, 2) - 4.5, -13.0 - 18.0 * noise(seed, 3))
  (left, foot, right) = (xy(-half, 3), xy(1, 8), xy(half, 3))
  fill_shape(pen, [left, peak, right, foot], "#2f8fd0")
  fill_shape(pen, [left, peak, foot], "#7fd3f7")
  fill_shape(
    pen,
    [peak, peak.mix(left, 0.45), peak.mix(foot, 0.3), peak.mix(right, 0.25)],
    "#f2fcff",
  )
}

fn draw_rock(pen: Pen, camera: Camera, palette: Palette, rock: Rock, seed: Int) {
  up = -camera.down() * rock.radius
  base = lump(rock.center, rock.radius * 1.05, seed)
  stroke_shape(pen, base, "rgb(255 255 255 / 0.35)", 9)
  fill_shape(pen, base, "#2c3547")
  fill_shape(pen, lump(rock.center + up * 0.2, rock.radius * 0.85, seed + 3), "#4b5870")
  fill_shape(pen, lump(rock.center + up * 0.38, rock.radius * 0.58, seed + 5), "#6b7a94")
  fill_shape(pen, lump(rock.center + up * 0.55, rock.radius * 0.36, seed + 8), palette.snow)
}
