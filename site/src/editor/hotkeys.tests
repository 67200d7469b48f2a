// The browser has an undo of its own, which takes back typing wherever the focus has gone since.
import test_tabs { BrowserTab, css }
import ../helpers { keep_editing, lagoon, make_level, move_piece, open_game }

with test_tabs

fn type_title_and_drag() -> BrowserTab {
  tab = open_game()
  make_level(tab)
  tab.type("Title", "My maze")
  move_piece(tab, 360, 370, 330, 370)
  expect_my_maze(tab, floe_x: 360)
  tab
}

fn expect_my_maze(tab: BrowserTab, floe_x: Int = 390) {
  expect tab.value("Title") == "My maze" and not tab.is_focused("Title")
  expect tab.name_of(lagoon).starts_with("Floe 1 at {floe_x}, 370.")
}

test "Ctrl+Z takes back a drag and leaves the title, and behind Help it does nothing" {
  set_time_limit(120s)
  tab = type_title_and_drag()
  tab.press("ctrl+z")
  expect_my_maze(tab)
  tab.reload()
  keep_editing(tab)
  expect_my_maze(tab)
  move_piece(tab, 360, 370, 330, 370)
  tab.click("Help")
  tab.press("ctrl+z")
  tab.click("Close")
  expect_my_maze(tab, floe_x: 360)
}

// Calls `check` with the focus on each of the editor's controls but the title, and on its menu.
fn at_each_control(tab: BrowserTab, check: fn()) {
  tab.focus("Title")
  tab.press("tab")
  while not tab.is_focused("Northeast ridge") {
    check()
    tab.press("tab")
  }

  tab.click("Add")
  check()
}

test "wherever the focus is outside the title, Ctrl+Z or Cmd+Z takes back one step, like Undo" {
  set_time_limit(120s)
  tab = type_title_and_drag()
  key = each("ctrl+z", "meta+z")

  // That's a step for each control, and more.
  for _ in 0..25 { tab.press("shift+left") }
  var floe_x = 335
  at_each_control(tab, () => {
    tab.press(key)
    floe_x += 1
    expect_my_maze(tab, floe_x: floe_x)
  })

  expect floe_x > 350
}

test "wherever the focus is outside the title, the browser can't undo or redo its typing" {
  set_time_limit(120s)
  tab = type_title_and_drag()

  // This leaves the browser something to redo as well.
  for key in ["end", "!", "ctrl+z"] { tab.press_in("Title", key) }
  at_each_control(tab, () => {
    for key in ["ctrl+shift+z", "ctrl+y"] { tab.press(key) }
    expect_my_maze(tab, floe_x: 360)
  })

  tab.press("escape")
  tab.click("Help")
  draft = tab.stored(:local, "draft")
  for place in ["Close", css("dialog h2")] {
    if place != "Close" { tab.click(place) }
    for key in ["ctrl+shift+z", "ctrl+z", "meta+z", "ctrl+y"] {
      tab.press(key)
      expect tab.stored(:local, "draft") == draft
    }
  }
}

test "a finger's drag takes the keys out of the title too" {
  set_time_limit(120s)
  tab = open_game(is_touch: true)
  make_level(tab)
  tab.type("Title", "My maze")
  tab.finger_down(lagoon, 360, 480)
  tab.finger_move(lagoon, 330, 480)
  tab.finger_up()
  expect_my_maze(tab, floe_x: 360)
  tab.press("ctrl+z")
  expect_my_maze(tab)
}
