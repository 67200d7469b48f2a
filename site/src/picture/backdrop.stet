// The sea and the slush around it. These never move, so they have a canvas of their own.
import browser
import ../rules/geometry { Vector, direction, xy }
import ../rules/lagoon { middle, shore }
import ./camera { Camera }
import ./palette { Palette }
import ./pen { Pen, fill_shape, noise }

pub fn draw_backdrop(pen: Pen, camera: Camera, palette: Palette) {
  corners = [xy(0, 0), camera.size].map(pixel => (camera.point_at(pixel) - middle).abs())
  reach = corners[0].max(corners[1]) + 60.0
  sea = pen.create_radial_gradient(middle.x, middle.y, 60, middle.x, middle.y, 820)
  sea.add_color_stop(0, palette.shallows)
  sea.add_color_stop(1, palette.deeps)
  pen.fill_style = sea
  pen.fill_rect(middle.x - reach.x, middle.y - reach.y, reach.x * 2.0, reach.y * 2.0)

  // Crumbs line the shore, and larger pieces lie behind them.
  draw_slush(pen, palette, reach, spacing: 17.0, from: 2.0, to: 46.0)
  draw_slush(pen, palette, reach, spacing: 44.0, from: 44.0, to: 520.0)
}

// Scatters ice in the band between two distances from the shore, fading toward the far side.
fn draw_slush(pen: Pen, palette: Palette, reach: Vector, spacing: F64, from: F64, to: F64) {
  cells = reach.min(middle + to) / spacing
  (columns, rows) = (cells.x.to_int_clamped(), cells.y.to_int_clamped())
  for row in -rows..=rows {
    for column in -columns..=columns {
      seed = row * 131 + column * 7
      jitter = xy(noise(seed, 1) - 0.5, noise(seed, 2) - 0.5) * 0.6
      center = middle + (xy(F64(column) + F64(row.floor_mod(2)) / 2.0, F64(row)) + jitter) * spacing
      if shore.contains(center) { continue }
      beyond = shore.side_nearest_to(center).segment.distance_to(center)
      if not (from <= beyond <= to) { continue }
      pen.global_alpha = (0.12 + 0.2 * noise(seed, 3)) * (1.0 - 0.8 * beyond / to)
      fill_shape(pen, lump(center, spacing * (0.22 + 0.26 * noise(seed, 4)), seed), palette.slush)
    }
  }

  pen.global_alpha = 1
}

// The corners of something that's only roughly round.
pub fn lump(center: Vector, radius: F64, seed: Int) -> List<Vector> {
  List.filled_by(7, i => {
    degrees = (F64(i) + noise(seed, i + 5) * 0.6 + noise(seed, 0)) * 360.0 / 7.0
    center + direction(degrees) * (radius * (0.9 + 0.2 * noise(seed, i + 20)))
  })
}
