import test_tabs { BrowserTab, css }
import ./helpers {
  follow_hint, keep_editing, launch, link_to, listed, make_level, open_game, pick_level, pick_made,
  press_button, settle, tap, text, turns,
}
import ./levels/samples { boat, twin }

with test_tabs

const confirm = css("form button", text: "Rename")
const plain_boat = Design { ..boat, title: "Boat" }

// Makes a copy of one of the twelve, wins it by the design's hints, and saves it with its title.
fn save(tab: BrowserTab, number: Int, design: Design) {
  pick_level(tab, number)
  make_level(tab)
  tab.click("Try it")
  var game = design.plan.start()
  for aim in design.hints {
    launch(tab, edit game, aim)
    settle()
  }

  tab.click("Back to editor")
  tab.type("Title", design.title)
  for button in ["Save", "Close"] { tab.click(button) }
}

fn with_twin(is_touch: Bool = false) -> BrowserTab {
  tab = open_game(is_touch: is_touch)
  save(tab, 1, twin)
  tab
}

// `place` counts from 1. This opens Levels, and closes it again.
fn rename(tab: BrowserTab, place: Int, title: Str) {
  for button in ["Levels", css("#rename-{place}")] { tab.click(button) }
  tab.type("Title", title)
  for button in [confirm, "Close"] { tab.click(button) }
}

fn copied_link(tab: BrowserTab) -> Text {
  for button in ["Levels", "Copy link", "Close"] { tab.click(button) }
  link = tab.copied() else panic("nothing was copied")
  "/#{link.cut('#').1 else panic("it has no level")}"
}

test "a renamed level keeps its place, its best and its stars" {
  set_time_limit(120s)
  tab = with_twin()
  save(tab, 8, plain_boat)
  pick_made(tab, "Twin")
  follow_hint(tab)
  for button in ["Levels", css("#rename-1")] { tab.click(button) }
  expect tab.value("Title") == "Twin" and tab.count(css("button[id^=rename]")) == 2
  tab.type("Title", "Easy one")
  tab.press("enter")
  expect tab.is_focused(css("#rename-1"))
  for _ in 0..2 {
    expect text(tab, "#my-levels .tile") == "Easy one Best 1, par 1 | Boat Par 5"
    expect tab.name_of(css("#made-1 .stars")) == "3 of 3 stars"
    expect text(tab, "#total-stars") == "0 of 36 stars"
    tab.reload()
    tab.click("Levels")
  }
}

test "the open level's game goes on under its new title, with its Undo" {
  set_time_limit(120s)
  tab = open_game()
  save(tab, 8, plain_boat)
  pick_made(tab, "Boat")
  for _ in 0..2 { follow_hint(tab) }
  rename(tab, 1, "Zoë's <b>boat</b> & #1?")
  expect text(tab, "#level") == "Zoë's <b>boat</b> & #1?" and turns(tab) == 2
  if each(true, false) { tab.reload() } else { pick_made(tab, boat.title) }
  expect text(tab, "#level") == boat.title and turns(tab) == 2
  tab.click("Undo")
  expect text(tab, "#level") == boat.title and turns(tab) == 1
  for _ in 0..4 { follow_hint(tab) }
  expect turns(tab) == 5 and listed(tab) == ["{boat.title} Best 5, par 5"]
}

test "a title can't be blank or over 24 characters, and Escape or Cancel changes nothing" {
  set_time_limit(120s)
  tab = with_twin()
  for button in ["Levels", "Rename"] { tab.click(button) }
  for blank in ["", "   ", "\u{200b}"] {
    tab.type("Title", blank)
    tab.press("enter")
    expect tab.is_disabled(confirm) and tab.is_visible("It needs a title.")
  }

  tab.type("Title", "Other")
  if each(true, false) { tab.press("escape") } else { tab.click("Cancel") }
  expect text(tab, "#my-levels .tile") == "Twin Par 1" and tab.is_focused(css("#rename-1"))
  tab.click("Rename")
  expect tab.value("Title") == "Twin"
  for letter in "abcdefghijklmnopqrstuvwxyz".chars { tab.press("{letter}") }
  expect tab.value("Title") == "abcdefghijklmnopqrstuvwx"
  tab.click(confirm)
  expect text(tab, "#my-levels strong") == "abcdefghijklmnopqrstuvwx"
  tab.click("Close")
  rename(tab, 1, " a  b ")
  expect copied_link(tab) == link_to(Design { ..twin, title: " a  b " })
}

test "a new link has the new title, an earlier one has the old, and a friend can rename theirs" {
  set_time_limit(120s)
  tab = with_twin()
  earlier = copied_link(tab)
  rename(tab, 1, "Gift")
  second = open_game(browser: "second", address: copied_link(tab))
  third = open_game(browser: "third", address: earlier)
  for (friend, title) in [(second, "Gift"), (third, "Twin")] {
    expect text(friend, "#level") == title and text(friend, "#par") == "1"
    follow_hint(friend)
    expect text(friend, "#result") == "1 turn, and nobody got wet. That's par."
  }

  rename(second, 1, "From Zoë")
  expect listed(second) == ["From Zoë Best 1, par 1"] and listed(tab) == ["Gift Par 1"]
}

test "taking the title of one of the twelve changes neither that level nor the draft" {
  set_time_limit(120s)
  tab = with_twin()
  pick_level(tab, 7)
  follow_hint(tab)
  rename(tab, 1, "Cold Plunge")
  expect text(tab, "#level") == "7. Cold Plunge" and turns(tab) == 1
  tab.reload()
  expect text(tab, "#level") == "7. Cold Plunge" and turns(tab) == 1
  keep_editing(tab)
  expect tab.value("Title") == "Twin"
  tab.click("Leave")
  pick_made(tab, "Cold Plunge")
  follow_hint(tab)
  tab.click("Levels")
  expect text(tab, "#my-levels .tile") == "Cold Plunge Best 1, par 1"
  expect text(tab, "#level-7 small") == "Par 3"
}

test "if a new title can't be saved, the page says so, and it holds until the page is left" {
  set_time_limit(120s)
  tab = with_twin()
  tab.set_storage_full(true)
  rename(tab, 1, "Later")
  expect tab.has_text(css(".toast"), "This browser couldn't save My levels.")
  pick_made(tab, "Later")
  follow_hint(tab)
  expect listed(tab) == ["Later Best 1, par 1"]
  expect text(open_game(browser: "friend", address: copied_link(tab)), "#level") == "Later"
}

test "on the smallest phone, either way up, touch alone renames a level" {
  set_time_limit(120s)
  (width, height) = each((320, 568), (568, 320))
  tab = with_twin(is_touch: true)
  tab.resize(width, height)
  for button in ["Levels", "Rename"] { tap(tab, button) }
  tab.type("Title", "W".repeat(24))
  form = tab.bounding_box(css("form"))
  expect 0.0 <= form.x and form.x + form.width <= F64(width)
  expect 0.0 <= form.y and form.y + form.height <= F64(height)
  tap(tab, confirm)
  for part in ["html", ".picker", ".made", ".actions"] {
    expect not tab.overflows_horizontally(css(part))
  }

  for button in ["Rename", "Cancel", "Copy link", "Delete"] { tap(tab, button) }
  expect tab.copied() is not none and tab.is_visible("Delete “{"W".repeat(24)}”?")
  expect not tab.overflows_horizontally(css(".confirm"))
}

test "so do keys alone, and none of them reaches the game" {
  set_time_limit(120s)
  tab = with_twin()
  pick_level(tab, 7)
  follow_hint(tab)
  tab.click("Hint")
  (aimed, kept) = (text(tab, "#message"), tab.stored(:local, "game"))
  draft = tab.stored(:local, "draft")
  for button in ["Levels", "Rename"] { press_button(tab, button) }
  for key in ["R", "z", "space", "h", "z", "space", "w", "enter"] { tab.press(key) }
  expect text(tab, "#my-levels .tile") == "Rz hz w Par 1" and tab.is_focused(css("#rename-1"))
  expect turns(tab) == 1 and text(tab, "#message") == aimed
  expect tab.stored(:local, "game") == kept and tab.stored(:local, "draft") == draft
}
