import test_tabs { BrowserTab, css }
import ../helpers { color_at, is_snow_at, lagoon, make_level, message, open_game, pick_level, text }
import ../picture/camera { Camera }
import ../rules/geometry { xy }

with test_tabs

test "a floe is resized up to its limits" {
  set_time_limit(120s)
  tab = open_game()
  pick_level(tab, 3)
  make_level(tab)
  tab.type("Piece", "Floe 2")
  expect text(tab, "output") == "380 | 360"
    and tab.is_disabled("Wider")
    and tab.is_disabled("Higher")
  expect is_snow_at(tab, 590, 350)
  for _ in 0..14 { tab.click("Narrower") }
  expect text(tab, "output") == "240 | 360" and tab.is_disabled("Narrower")
  expect not is_snow_at(tab, 590, 350)
  for button in ["Lower", "Wider", "Undo"] { tab.click(button) }
  expect text(tab, "output") == "240 | 350"
}

// A ridge is blue, but its tips are white.
fn is_ridge_near(tab: BrowserTab, x: F64, y: F64) -> Bool {
  [0.0, 5.0, 10.0].any(down => color_at(tab, x, y + down).r < 150)
}

test "a ridge is switched off and on" {
  set_time_limit(120s)
  tab = open_game()
  make_level(tab)
  tab.type("Piece", "Floe 2")
  pressed = css(".ridges [aria-pressed=true]")
  expect tab.count(pressed) == 3
    and is_ridge_near(tab, 900, 320)
    and not is_ridge_near(tab, 605, 320)
  for button in ["East ridge", "West ridge"] { tab.click(button) }
  expect tab.count(pressed) == 3 and tab.attribute("West ridge", "aria-pressed") == "true"
  expect not is_ridge_near(tab, 900, 320) and is_ridge_near(tab, 605, 320)
}

test "the keys move, resize and remove the chosen piece, but not from the title or a menu" {
  set_time_limit(120s)
  tab = open_game()
  make_level(tab)
  for key in ["left", "left", "shift+down", "w", "w", "shift+h", "delete"] { tab.press(key) }
  expect text(tab, "output") == "290 | 230" and tab.name_of(lagoon).contains("Floe 1 at 370, 371.")
  for key in ["n", "n", "up", "shift+right", "w", "z"] { tab.press(key) }
  before = tab.name_of(lagoon)
  expect before.contains("Mabel on floe 1 at 420, 361.")
  tab.press_in("Title", "left")
  tab.press_in("Add", "down")
  for key in ["down", "up", "escape"] { tab.press(key) }
  expect tab.name_of(lagoon) == before

  // The lagoon is turned, so north is to the right.
  tab.resize(400, 800)
  tab.press_in(lagoon, "right")
  tab.press("down")
  expect tab.name_of(lagoon).contains("Mabel on floe 1 at 430, 351.")
}

test "in any window, the editor's bars keep off the lagoon, and every control is within them" {
  set_time_limit(300s)
  tab = open_game(is_touch: each(true, false))
  make_level(tab)
  tab.type("Title", "W".repeat(24))
  if each(true, false) {
    for _ in 0..32 { tab.press_in(lagoon, "right") }
    expect message(tab).contains("More trouble")
  }

  for (width, height) in [
    (320, 568), (568, 320), (568, 568), (720, 721), (721, 1024), (801, 501), (901, 360), (901, 501),
    (1101, 501), (1101, 1200),
  ] {
    tab.resize(width, height)
    for opener in ["", "Size", "Ridges"] {
      if opener != "" and width > 1100 { continue }
      if opener != "" { tab.click(css("button", text: opener)) }
      margin = Camera(width, height).pixel_of(xy(0, 0)).y
      top = tab.bounding_box(css(".top-bar"))
      expect top.y + top.height <= margin
      expect F64(height) - tab.bounding_box(css(".bottom-bar")).y <= margin
      expect not tab.overflows_horizontally(css(".top-bar, .tools, .bottom-bar, .piece"))
      expect tab.bounding_boxes(css("button, select"))
        .all(box => box.width >= 24.0 and box.height >= 24.0)
      if opener != "" { tab.click("Back") }
    }
  }
}
