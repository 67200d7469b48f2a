import test_tabs { css }
import ./helpers { lagoon, open_game, pick_level, settle, text }
import ./picture/camera { Camera }
import ./rules/geometry { xy }

with test_tabs

test "README.md's first game goes as it says" {
  tab = open_game()
  expect text(tab, "#level") == "1. First Slide"
  tab.click("Hint")
  expect text(tab, "#message") == "Strength 9: Mabel will bring the family together."
  tab.click("Launch")
  settle()
  expect tab.is_visible("All together!") and tab.name_of(css(".stars")) == "3 of 3 stars"
  expect text(tab, "#result") == "1 turn, and nobody got wet. That's par."
}

test "on a phone the lagoon is turned, so Mabel is dragged down the screen" {
  tab = open_game(is_touch: true)
  tab.resize(340, 900)
  tab.finger_down(lagoon, 155, 362)
  tab.finger_move(lagoon, 200, 590)
  tab.finger_up()
  settle()
  expect text(tab, "#result") == "1 turn, and nobody got wet. That's par."
}

test "with the whole family, the bars fit a small screen and leave most of it to the lagoon" {
  (width, height) = each((360, 740), (740, 360), (800, 600))
  tab = open_game(is_touch: true)
  pick_level(tab, 12)
  tab.resize(width, height)
  for box in tab.bounding_boxes(css("button")) {
    expect box.x >= 0.0 and box.x + box.width <= F64(width)
  }

  bars = tab.bounding_box(css(".top-bar")).height + tab.bounding_box(css(".bottom-bar")).height
  expect bars <= F64(height) * 0.3
}

test "in a small sideways window, the tip doesn't hide Bruno" {
  (width, height) = each((568, 320), (600, 560))
  tab = open_game(is_touch: true)
  pick_level(tab, 8)
  tab.resize(width, height)
  expect Camera(width, height).pixel_of(xy(760, 560)).y < tab.bounding_box(css(".bottom-bar")).y
}

test "with the whole family and a long tip, no bar covers any of the lagoon, or spills" {
  set_time_limit(120s)
  tab = open_game(is_touch: each(true, false))
  pick_level(tab, each(3, 12))
  for width in [320, 360, 390, 568, 640, 721, 801, 901, 1101] {
    for height in [320, 360, 501, 568, 664, 1024] {
      if max(width, height) < 568 { continue }
      tab.resize(width, height)
      margin = Camera(width, height).pixel_of(xy(0, 0)).y
      top = tab.bounding_box(css(".top-bar"))
      expect top.y + top.height <= margin
      expect F64(height) - tab.bounding_box(css(".bottom-bar")).y <= margin
      expect not tab.overflows_horizontally(css(".glass"))
    }
  }
}

test "random clicks and reloads break nothing" {
  set_time_limit(120s)
  open_game().run_random_steps(40)
}
