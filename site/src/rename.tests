import test_tabs { BrowserTab, css }
import ./helpers {
  copied_link, follow_hint, keep_editing, link_to, listed, make_level, open_game, pick_level,
  pick_made, press_button, rename_made, settle, tap, text, turns, win_trial,
}
import ./levels/made { Design }
import ./levels/samples { boat, plain_boat, ridgeless, twin }

with test_tabs

const confirm = css("form button", text: "Rename")

// Makes a copy of one of the twelve, wins it by the design's hints, and saves it with its title.
fn save(tab: BrowserTab, number: Int, design: Design) {
  pick_level(tab, number)
  make_level(tab)
  win_trial(tab, design.plan, design.hints)
  tab.type("Title", design.title)
  for button in ["Save", "Close"] { tab.click(button) }
}

fn with_twin(is_touch: Bool = false) -> BrowserTab {
  tab = open_game(is_touch: is_touch)
  save(tab, 1, twin)
  tab
}

test "a renamed level keeps its place, its best and its stars" {
  set_time_limit(120s)
  tab = with_twin()
  save(tab, 8, plain_boat)
  pick_made(tab, "Twin")
  follow_hint(tab)
  for button in ["Levels", css("#rename-1")] { tab.click(button) }
  expect tab.value("Title") == "Twin" and tab.count(css("button[id^=rename]")) == 2
  tab.type("Title", "Easy one")
  tab.press("enter")
  expect tab.is_focused(css("#rename-1"))
  for _ in 0..2 {
    expect text(tab, "#my-levels .tile") == "Easy one Best 1, par 1 | Boat Par 5"
    expect tab.name_of(css("#made-1 .stars")) == "3 of 3 stars"
    expect text(tab, "#total-stars") == "0 of 36 stars"
    tab.reload()
    tab.click("Levels")
  }
}

test "the open level's game goes on under its new title, with its Undo" {
  set_time_limit(120s)
  tab = open_game()
  save(tab, 8, plain_boat)
  pick_made(tab, "Boat")
  for _ in 0..2 { follow_hint(tab) }
  rename_made(tab, 1, "Zoë's <b>boat</b> & #1?")
  expect text(tab, "#level") == "Zoë's <b>boat</b> & #1?" and turns(tab) == 2
  if each(true, false) { tab.reload() } else { pick_made(tab, boat.title) }
  expect text(tab, "#level") == boat.title and turns(tab) == 2
  tab.click("Undo")
  expect text(tab, "#level") == boat.title and turns(tab) == 1
  for _ in 0..4 { follow_hint(tab) }
  expect turns(tab) == 5 and listed(tab) == ["{boat.title} Best 5, par 5"]
}

test "a title can't be blank or over 24 characters, and Escape or Cancel changes nothing" {
  set_time_limit(120s)
  tab = with_twin()
  for button in ["Levels", "Rename"] { tab.click(button) }
  for blank in ["", "   ", "\u{200b}"] {
    tab.type("Title", blank)
    tab.press("enter")
    expect tab.is_disabled(confirm) and tab.is_visible("It needs a title.")
  }

  tab.type("Title", "Other")
  if each(true, false) { tab.press("escape") } else { tab.click("Cancel") }
  expect text(tab, "#my-levels .tile") == "Twin Par 1" and tab.is_focused(css("#rename-1"))
  tab.click("Rename")
  expect tab.value("Title") == "Twin"
  for letter in "abcdefghijklmnopqrstuvwxyz".chars { tab.press("{letter}") }
  expect tab.value("Title") == "abcdefghijklmnopqrstuvwx"
  tab.click(confirm)
  expect text(tab, "#my-levels strong") == "abcdefghijklmnopqrstuvwx"
  tab.click("Close")
  rename_made(tab, 1, " a  b ")
  expect copied_link(tab) == link_to(Design { ..twin, title: " a  b " })
}

test "a new link has the new title, an earlier one has the old, and a friend can rename theirs" {
  set_time_limit(120s)
  tab = with_twin()
  earlier = copied_link(tab)
  rename_made(tab, 1, "Gift")
  second = open_game(browser: "second", address: copied_link(tab))
  third = open_game(browser: "third", address: earlier)
  for (friend, title) in [(second, "Gift"), (third, "Twin")] {
    expect text(friend, "#level") == title and text(friend, "#par") == "1"
    follow_hint(friend)
    expect text(friend, "#result") == "1 turn, and nobody got wet. That's par."
  }

  rename_made(second, 1, "From Zoë")
  expect listed(second) == ["From Zoë Best 1, par 1"] and listed(tab) == ["Gift Par 1"]
}

test "taking the title of one of the twelve changes neither that level nor the draft" {
  set_time_limit(120s)
  tab = with_twin()
  pick_level(tab, 7)
  follow_hint(tab)
  rename_made(tab, 1, "Cold Plunge")
  expect text(tab, "#level") == "7. Cold Plunge" and turns(tab) == 1
  tab.reload()
  expect text(tab, "#level") == "7. Cold Plunge" and turns(tab) == 1
  keep_editing(tab)
  expect tab.value("Title") == "Twin"
  tab.click("Leave")
  pick_made(tab, "Cold Plunge")
  follow_hint(tab)
  tab.click("Levels")
  expect text(tab, "#my-levels .tile") == "Cold Plunge Best 1, par 1"
  expect text(tab, "#level-7 small") == "Par 3"
}

test "if a new title can't be saved, the page says so, and it holds until the page is left" {
  set_time_limit(120s)
  tab = with_twin()
  tab.set_storage_full(true)
  rename_made(tab, 1, "Later")
  expect tab.has_text(css(".toast"), "This browser couldn't save My levels.")
  pick_made(tab, "Later")
  follow_hint(tab)
  expect listed(tab) == ["Later Best 1, par 1"]
  expect text(open_game(browser: "friend", address: copied_link(tab)), "#level") == "Later"
}

test "on the smallest phone, either way up, touch alone renames a level" {
  set_time_limit(120s)
  (width, height) = each((320, 568), (568, 320))
  tab = with_twin(is_touch: true)
  tab.resize(width, height)
  for button in ["Levels", "Rename"] { tap(tab, button) }
  tab.type("Title", "W".repeat(24))
  form = tab.bounding_box(css("form"))
  expect 0.0 <= form.x and form.x + form.width <= F64(width)
  expect 0.0 <= form.y and form.y + form.height <= F64(height)
  tap(tab, confirm)
  for part in ["html", ".picker", ".made", ".actions"] {
    expect not tab.overflows_horizontally(css(part))
  }

  for button in ["Rename", "Cancel", "Copy link", "Delete"] { tap(tab, button) }
  expect tab.copied() is not none and tab.is_visible("Delete “{"W".repeat(24)}”?")
  expect not tab.overflows_horizontally(css(".confirm"))
}

test "keys alone rename a level, and none of them reaches the game" {
  set_time_limit(120s)
  tab = with_twin()
  pick_level(tab, 7)
  follow_hint(tab)
  tab.click("Hint")
  (aimed, kept) = (text(tab, "#message"), tab.stored(:local, "game"))
  draft = tab.stored(:local, "draft")
  for button in ["Levels", "Rename"] { press_button(tab, button) }
  for key in ["R", "z", "space", "h", "z", "space", "w", "enter"] { tab.press(key) }
  expect text(tab, "#my-levels .tile") == "Rz hz w Par 1" and tab.is_focused(css("#rename-1"))
  expect turns(tab) == 1 and text(tab, "#message") == aimed
  expect tab.stored(:local, "game") == kept and tab.stored(:local, "draft") == draft
}

test "a title is refused if it would make two levels the same, and both keep their bests" {
  set_time_limit(120s)
  tab = open_game(address: link_to(twin))
  follow_hint(tab)
  for design in [ridgeless, Design { ..twin, title: "Gift" }] { tab.visit(link_to(design)) }
  rename_made(tab, 2, "Twin")
  for button in ["Levels", css("#rename-3")] { tab.click(button) }
  expect tab.is_enabled(confirm)
  tab.type("Title", "Twin")
  tab.press("enter")
  expect tab.is_visible("You already have this very level with that title.")
  for button in ["Cancel", "Close"] { tab.click(button) }
  expect listed(tab) == ["Twin Best 1, par 1", "Twin Par 2", "Gift Par 1"]
}

test "in the same browser, the new link is the renamed level, and the earlier one is another" {
  set_time_limit(120s)
  tab = open_game(address: link_to(plain_boat))
  follow_hint(tab)
  rename_made(tab, 1, "Gift")
  tab.visit(copied_link(tab))
  expect turns(tab) == 1 and listed(tab) == ["Gift Par 5"]
  tab.visit(link_to(plain_boat))
  expect text(tab, "#level") == "Boat" and turns(tab) == 0
  follow_hint(tab)
  tab.reload()
  expect text(tab, "#level") == "Boat" and turns(tab) == 1
  for _ in 0..4 { follow_hint(tab) }
  expect listed(tab) == ["Gift Par 5", "Boat Best 5, par 5"]
  make_level(tab)
  expect tab.value("Title") == "Boat"
}

test "after a rename the draft is unsaved, and Save adds it beside the renamed level" {
  set_time_limit(120s)
  tab = with_twin()
  rename_made(tab, 1, "Gift")
  make_level(tab)
  for button in ["Cancel", "Keep editing", "Save"] { tab.click(button) }
  expect text(tab, "#my-levels .tile") == "Gift Par 1 | Twin Par 1"
  expect tab.is_focused(css("#made-2"))
  tab.click(css("#made-1"))
  make_level(tab)
  expect tab.value("Title") == "Gift"
}

test "a turn plays on through a rename, and Undo still takes back a starting over" {
  set_time_limit(120s)
  tab = open_game(address: link_to(plain_boat))
  follow_hint(tab)
  for button in ["Restart", "Hint", "Launch"] { tab.click(button) }
  rename_made(tab, 1, "Gift")
  settle()
  for expected in [1, 0, 1] {
    expect text(tab, "#level") == "Gift" and turns(tab) == expected
    tab.click("Undo")
  }
}

test "a rename that can't be saved doesn't lose the game" {
  set_time_limit(120s)
  tab = open_game(address: link_to(plain_boat))
  follow_hint(tab)
  tab.set_storage_full(true)
  rename_made(tab, 1, "Later")
  tab.set_storage_full(false)
  launches = each(0, 1)
  for _ in 0..launches { follow_hint(tab) }
  expect text(tab, "#level") == "Later"
  tab.reload()
  expect text(tab, "#level") == "Boat" and turns(tab) == 1 + launches
}

test "a game goes on, is kept and earns its best, though another tab renames its level" {
  set_time_limit(120s)
  first = open_game(address: link_to(plain_boat))
  second = open_game()
  pick_level(second, 7)
  follow_hint(first)
  rename_made(second, 1, "Gift")
  expect text(first, "#level") == "Gift"
  if each(true, false) { first.reload() }
  expect text(first, "#level") == "Gift" and turns(first) == 1
  for _ in 0..4 { follow_hint(first) }
  expect listed(second) == ["Gift Best 5, par 5"]
}

test "of two tabs that are each about to give twins one title, only the first can" {
  set_time_limit(120s)
  tabs = [twin, Design { ..twin, title: "Other" }].map(it => open_game(address: link_to(it)))
  for at, tab in tabs {
    for button in ["Levels", css("#rename-{at + 1}")] { tab.click(button) }
    tab.type("Title", "Gift")
  }

  for tab in tabs { tab.press("enter") }
  expect tabs[1].is_disabled(confirm)
  expect text(tabs[0], "#my-levels .tile") == "Gift Par 1 | Other Par 1"
}

// The second Twin is filed under the title "1", since Gift is still filed under "Twin".
test "the title that a level is filed under is never shown or sent, and another level may take it" {
  set_time_limit(120s)
  tab = open_game(address: link_to(twin))
  rename_made(tab, 1, "Gift")
  tab.visit(link_to(twin))
  expect text(tab, "#level") == "Twin"
  rename_made(tab, 1, "1")
  follow_hint(tab)
  expect listed(tab) == ["1 Par 1", "Twin Best 1, par 1"]
  tab.reload()
  expect listed(tab) == ["1 Par 1", "Twin Best 1, par 1"]
  expect copied_link(tab, place: 2) == link_to(twin)
}
