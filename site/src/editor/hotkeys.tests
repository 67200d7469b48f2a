// The browser has an undo of its own, which takes back typing wherever the focus has gone since.
import test_tabs { BrowserTab }
import ../helpers { keep_editing, lagoon, make_level, move_piece, open_game }

with test_tabs

fn type_title_and_drag() -> BrowserTab {
  tab = open_game()
  make_level(tab)
  tab.type("Title", "My maze")
  move_piece(tab, 360, 370, 330, 370)
  expect_my_maze(tab, floe_x: 360)
  tab
}

fn expect_my_maze(tab: BrowserTab, floe_x: Int = 390) {
  expect tab.value("Title") == "My maze" and not tab.is_focused("Title")
  expect tab.name_of(lagoon).starts_with("Floe 1 at {floe_x}, 370.")
}

test "Ctrl+Z takes back a drag and leaves the title, and behind Help it does nothing" {
  set_time_limit(120s)
  tab = type_title_and_drag()
  tab.press("ctrl+z")
  expect_my_maze(tab)
  tab.reload()
  keep_editing(tab)
  expect_my_maze(tab)
  move_piece(tab, 360, 370, 330, 370)
  tab.click("Help")
  tab.press("ctrl+z")
  tab.click("Close")
  expect_my_maze(tab, floe_x: 360)
}
