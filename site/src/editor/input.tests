// The whole editor, by touch alone and by keys alone.
import test_tabs { BrowserTab, css, wait }
import ../helpers {
  follow_hint, lagoon, make_level, open_game, pick_level, press_button, settle, tap, text, turns,
}
import ../picture/camera { Camera }
import ../rules/geometry { Vector, xy }

with test_tabs

fn one_turn_into_cold_plunge(is_touch: Bool) -> BrowserTab {
  tab = open_game(is_touch: is_touch)
  pick_level(tab, 7)
  follow_hint(tab)
  tab
}

fn expect_cold_plunge_untouched(tab: BrowserTab) {
  expect text(tab, "#level") == "7. Cold Plunge" and turns(tab) == 1
  expect tab.name_of(lagoon).contains("Bruno and Mabel and Dot on floe 2")
}

fn swipe(tab: BrowserTab, camera: Camera, from: Vector, to: Vector) {
  tab.finger_down(lagoon, camera.pixel_of(from).x, camera.pixel_of(from).y)
  tab.finger_move(lagoon, camera.pixel_of(to).x, camera.pixel_of(to).y)
  tab.finger_up()
}

test "on the smallest phone, either way up, touch alone edits and tries a level" {
  set_time_limit(120s)
  (width, height) = each((320, 568), (568, 320))
  camera = Camera(width, height)
  tab = one_turn_into_cold_plunge(true)
  tab.resize(width, height)
  for button in ["Levels", "Make a level", "Add", "Rock"] { tab.tap(button) }
  expect tab.name_of(lagoon).contains("Rock 3 at 600, 320.")
  expect tab.name_of(lagoon).contains("Bruno on floe 3")
  swipe(tab, camera, xy(600, 320), xy(700, 80))
  expect tab.name_of(lagoon).contains("Rock 3 at 700, 80.")
  tab.tap("Remove")
  expect not tab.name_of(lagoon).contains("Rock 3")

  // Bruno is near the middle of a small floe, and each can still be picked.
  swipe(tab, camera, xy(1020, 430), xy(1020, 430))
  expect not tab.is_visible(css("#open-size"))
  swipe(tab, camera, xy(1090, 490), xy(1090, 490))
  for button in [css("#open-ridges"), "North ridge"] { tap(tab, button) }
  expect tab.attribute("North ridge", "aria-pressed") == "true"
  for button in ["Back", css("#open-size"), "Wider"] { tap(tab, button) }
  expect text(tab, "output") == "210 | 200"
  tab.tap("Try it")
  swipe(tab, camera, xy(1020, 430), xy(600, 356))
  settle()
  expect turns(tab) > 0
  for button in ["Edit", "Leave"] { tap(tab, button) }
  expect_cold_plunge_untouched(tab)
  tab.tap("Undo")
  expect turns(tab) == 0
}

test "keys alone edit and try a level" {
  set_time_limit(120s)
  tab = one_turn_into_cold_plunge(false)
  for button in ["Levels", "Make a level", "Add"] { press_button(tab, button) }
  for key in ["down", "enter", "up", "up", "left"] { tab.press(key) }
  expect tab.name_of(lagoon).contains("Rock 3 at 590, 300.")
  tab.press("delete")
  expect not tab.name_of(lagoon).contains("Rock 3")
  for button in ["North ridge", "Wider"] { press_button(tab, button) }
  expect tab.attribute("North ridge", "aria-pressed") == "true"
  expect text(tab, "output") == "230 | 210"
  press_button(tab, "Try it")
  for key in ["up", "space"] { tab.press(key) }
  settle()
  expect turns(tab) > 0
  for button in ["Edit", "Leave"] { press_button(tab, button) }
  expect_cold_plunge_untouched(tab)
  tab.press("z")
  expect turns(tab) == 0
}

test "in a narrow window, the focus goes into a floe's ridges and comes back out" {
  set_time_limit(120s)
  tab = open_game()
  tab.resize(800, 600)
  make_level(tab)
  press_button(tab, css("#open-ridges"))
  for key in ["tab", "space"] { tab.press(key) }
  expect tab.attribute("East ridge", "aria-pressed") == "true"
  for key in ["shift+tab", "enter"] { tab.press(key) }
  expect tab.is_focused(css("#open-ridges"))
}

test "Help explains making levels, and begins with that in the editor" {
  set_time_limit(120s)
  tab = open_game()
  tab.click("Help")
  expect text(tab, "dialog h3") == "Making your own levels" and tab.is_visible("Next piece")
  expect tab.has_text(css("dialog"), "Rename, in My levels, changes just a level's title.")
  tab.click("Close")
  make_level(tab)
  tab.click("Help")
  expect text(tab, "dialog h3") == "Making your own levels | Playing"
  expect text(tab, "dl.shortcuts").contains("Undo Ctrl Z")
}

test "random clicks in the editor break nothing" {
  set_time_limit(120s)
  tab = open_game()
  make_level(tab)
  tab.run_random_steps(40)
}
