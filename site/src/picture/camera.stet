// How the lagoon is fitted into the window.
import math { pi }
import ../rules/geometry { Vector, xy }
import ../rules/lagoon

// The room that's left for the bars above and below the lagoon, in pixels. These follow style.css.
const thin_bars = 120.0
const wide_bars = 150.0
const tall_bars = 230.0
const tallest_with_thin_bars = 500
const largest_share_for_bars = 0.5

// In a window that's taller than it's wide, the lagoon is turned so that east is at the bottom.
// `shift` is how many pixels it's moved from the middle of the window.
pub data Camera { size: Vector, is_turned: Bool, scale: F64, shift: Vector = xy(0, 0) }

pub fn Camera.new(width: Int, height: Int) -> Camera {
  size = xy(F64(max(width, 1)), F64(max(height, 1)))
  is_turned = height > width
  needed = if is_turned {
    tall_bars
  } else if height <= tallest_with_thin_bars {
    thin_bars
  } else {
    wide_bars
  }

  bars = min(needed, size.y * largest_share_for_bars)
  room = if is_turned { xy(size.y - bars, size.x) } else { xy(size.x, size.y - bars) }
  Camera { size, is_turned, scale: min(room.x / lagoon.width, room.y / lagoon.height) }
}

pub fn Camera.angle(self) -> F64 {
  if @is_turned { pi / 2.0 } else { 0.0 }
}

// The direction in the lagoon that points down the screen.
pub fn Camera.down(self) -> Vector {
  if @is_turned { xy(1, 0) } else { xy(0, 1) }
}

pub fn Camera.pixel_of(self, point: Vector) -> Vector {
  offset = (point - lagoon.middle) * @scale
  @size / 2.0 + @shift + (if @is_turned { offset.perpendicular() } else { offset })
}

pub fn Camera.point_at(self, pixel: Vector) -> Vector {
  offset = (pixel - @size / 2.0 - @shift) / @scale
  lagoon.middle + (if @is_turned { -offset.perpendicular() } else { offset })
}

test "a wide window shows the lagoon as it is, and a tall one shows it turned" {
  expect Camera(1200, 900).pixel_of(xy(0, 0)) == xy(0, 110)
  expect Camera(340, 900).pixel_of(xy(0, 0)) == xy(340, 150)
  expect Camera(340, 900).point_at(xy(0, 750)) == xy(1200, 680)
}
