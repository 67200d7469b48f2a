import json
import ../rules/landing { inland_step }
import ./made { Design }

test "a floe of any size is convex, and a step inland from any corner stays on the ice" {
  set_time_limit(120s)
  width = each(160..=380)
  for height in 160..=360 {
    if not is_floe_size(width, height) { continue }
    outline = Plate { x: 600, y: 340, width, height }.floe().outline
    for side in outline.sides {
      expect outline.sides.all(other => side.depth_of(other.segment.from) > -1e-9)
      for corner in [side.segment.from, side.segment.to] {
        expect outline.contains(corner - side.outward * inland_step)
      }
    }
  }
}

test "a floe's sizes stop at the limits" {
  for (width, height) in [(160, 160), (380, 360), (240, 160), (160, 240), (380, 254), (240, 360)] {
    expect is_floe_size(width, height)
  }

  for (width, height) in [(159, 160), (160, 159), (381, 360), (380, 361), (241, 160), (160, 241)] {
    expect not is_floe_size(width, height)
  }
}

test "each ridge lies along the side that it's named for" {
  (side, degrees) = each((Compass.e, 0.0), (:s, 90.0), (:sw, 135.0), (:n, 270.0), (:ne, 315.0))
  var ridges = [false; 8]
  ridges[Int(side)] = true
  floe = Plate { x: 600, y: 340, width: 200, height: 200, ridges }.floe()
  expect floe.ridges.size == 1
  expect floe.ridges[0].point_at(0.5).normalize_or_zero().dot(direction(degrees)) > 0.98
}

fn reads(plates: Int, rocks: Int, members: [Str], floe: Int = 0) -> Bool {
  plate = `{"x":600,"y":340,"width":200,"height":200}`
  stands = members.map(member => "\{\"member\":\"{member}\",\"floe\":{floe},\"x\":0,\"y\":0}")
  text = `{"title":"A","par":1,"hints":[],"plan":{"sky":"day","plates":PLATES,"rocks":ROCKS,"penguins":STANDS}}`
    .replace("PLATES", "[{List.filled(plates, Text(plate)).join(",")}]")
    .replace("ROCKS", "[{List.filled(rocks, Text(`{"x":0,"y":0,"radius":40}`)).join(",")}]")
    .replace("STANDS", "[{stands.join(",")}]")
  json.try_decode<Design>(text) is not none
}

test "a plan that's read has 2 to 8 floes, up to 4 rocks, and 2 to 5 different penguins" {
  expect reads(2, 0, ["pip", "dot"])
    and reads(8, 4, ["pip", "dot", "otto", "bruno", "mabel"], floe: 7)
  expect not reads(1, 0, ["pip", "dot"]) and not reads(9, 0, ["pip", "dot"])
  expect not reads(2, 5, ["pip", "dot"])
  expect not reads(2, 0, ["pip"]) and not reads(2, 0, ["pip", "dot", "pip"])
  expect not reads(2, 0, ["pip", "dot"], floe: 2) and not reads(2, 0, ["pip", "dot"], floe: -1)
}
