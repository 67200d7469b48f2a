import ../rules/landing { inland_step }

test "a floe of any size is convex, and a step inland from any corner stays on the ice" {
  set_time_limit(120s)
  width = each(160..=380)
  for height in 160..=360 {
    if not is_floe_size(width, height) { continue }
    outline = Plate { x: 600, y: 340, width, height }.floe().outline
    for side in outline.sides {
      expect outline.sides.all(other => side.depth_of(other.segment.from) > -1e-9)
      for corner in [side.segment.from, side.segment.to] {
        expect outline.contains(corner - side.outward * inland_step)
      }
    }
  }
}

test "a floe's sizes stop at the limits" {
  for (width, height) in [(160, 160), (380, 360), (240, 160), (160, 240), (380, 254), (240, 360)] {
    expect is_floe_size(width, height)
  }

  for (width, height) in [(159, 160), (160, 159), (381, 360), (380, 361), (241, 160), (160, 241)] {
    expect not is_floe_size(width, height)
  }
}

test "each ridge lies along the side that it's named for" {
  (side, degrees) = each((Compass.e, 0.0), (:s, 90.0), (:sw, 135.0), (:n, 270.0), (:ne, 315.0))
  var ridges = [false; 8]
  ridges[Int(side)] = true
  floe = Plate { x: 600, y: 340, width: 200, height: 200, ridges }.floe()
  expect floe.ridges.size == 1
  expect floe.ridges[0].point_at(0.5).normalize_or_zero().dot(direction(degrees)) > 0.98
}
