// What the editor draws on the ice: the floes' numbers, the family, and marks round pieces.
import browser
import ../levels/plan { Piece, Plan }
import ../levels/trouble { Trouble }
import ../rules/floe { Floe }
import ../rules/geometry { Vector, distance, xy }
import ../rules/lagoon { Lagoon, shore }
import ./camera { Camera }
import ./penguins { draw_waiting }
import ./pen { Pen, draw_label, fill_circle, fill_shape, placed, stroke_circle, stroke_shape }

const chosen_color = "#ffb100"
const trouble_color = "#ff3b30"

pub fn draw_sketch(
  pen: Pen,
  camera: Camera,
  plan: Plan,
  lagoon: Lagoon,
  troubles: [Trouble],
  chosen: Piece,
  seconds: F64,
) {
  // Lines and numbers stay large enough to see on a small screen.
  unit = max(1.0, 0.55 / camera.scale)
  stroke_shape(pen, shore.corners(), "rgb(255 255 255 / 0.2)", 2.0 * unit)
  for piece in plan.pieces() {
    if troubles.any(it => it.involves(piece)) {
      draw_mark(pen, plan, lagoon, piece, trouble_color, "{trouble_color}55", 7.0 * unit)
    }
  }

  pen.set_line_dash([9.0 * unit, 9.0 * unit])
  draw_mark(pen, plan, lagoon, chosen, chosen_color, "transparent", 4.0 * unit)
  pen.set_line_dash([])
  family = List.filled_by(plan.penguins.size, i => plan.point_of(:penguin(i)))
  for i, floe in lagoon.floes {
    placed(pen, place_for_number(floe, family), -camera.angle(), () => {
      fill_circle(pen, xy(0, 0), 14.0 * unit, "#2f8fd0")
      draw_label(pen, "{i + 1}", 18.0 * unit, "#2f8fd0")
    })
  }

  for i in List.filled_by(family.size, i => i).sorted_by(i => family[i].dot(camera.down())) {
    member = plan.penguins[i].member
    placed(
      pen,
      family[i],
      -camera.angle(),
      () => draw_waiting(pen, member, seconds + F64(i) * 1.37),
    )
  }
}

// This is the place where a penguin is least likely to hide it.
fn place_for_number(floe: Floe, family: [Vector]) -> Vector {
  places = floe.outline.corners().map(corner => floe.point_of(corner * 0.45))
  places.max_by(place => family.map(point => distance(point, place)).min() else 0.0)
    else panic("an outline has corners")
}

fn draw_mark(pen: Pen, plan: Plan, lagoon: Lagoon, piece: Piece, edge: Str, fill: Str, width: F64) {
  if piece is :floe(i) {
    rim = lagoon.floes[i].outline.corners().map(spot => lagoon.floes[i].point_of(spot))
    fill_shape(pen, rim, fill)
    stroke_shape(pen, rim, edge, width)
  } else {
    radius = if piece is :rock(i) { lagoon.rocks[i].radius + 8.0 } else { 33.0 }
    fill_circle(pen, plan.point_of(piece), radius, fill)
    stroke_circle(pen, plan.point_of(piece), radius, edge, width)
  }
}
