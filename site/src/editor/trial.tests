// The way from a draft to a level: trying it, winning and saving.
import test_tabs { BrowserTab, css }
import ../helpers {
  copied_link, delete_made, follow_hint, is_mabel_at, keep_editing, launch, link_to, listed,
  make_level, message, move_piece, open_game, pick_level, play_turns, settle, text, turns,
  win_trial,
}
import ../levels/edits { edited }
import ../levels/level { aim }
import ../levels/made { Design }
import ../levels/samples { boat, ridgeless, twin }

with test_tabs

fn make_ridgeless(tab: BrowserTab) {
  make_level(tab)
  tab.type("Piece", "Floe 2")
  for side in ["Northeast", "East", "Southeast"] { tab.click("{side} ridge") }
}

test "a copy that's won can be saved and played, and earns nothing on the level it came from" {
  set_time_limit(120s)
  tab = open_game()
  make_level(tab)
  expect tab.is_disabled("Save")
  tab.click("Try it")
  expect not tab.is_visible("Hint") and not tab.is_visible(css("#par"))
  _ = play_turns(tab, twin.plan, [aim(0, 78, 9)])
  expect text(tab, "#result") == "1 turn, and nobody got wet. You can save this level."
  expect not tab.is_visible(css(".stars"))
  tab.press("enter")
  tab.type("Title", " ")
  expect tab.is_disabled("Save") and message(tab) == "It needs a title before it can be saved."
  tab.type("Title", "Twin")
  tab.click("Save")
  expect text(tab, "#my-levels .tile") == "Twin Par 1" and tab.is_focused(css("#made-1"))
  expect text(tab, "#level-1 small") == "Par 1" and text(tab, "#total-stars") == "0 of 36 stars"
  tab.press("enter")
  expect tab.is_visible("Hint") and text(tab, "#par") == "1"
  follow_hint(tab)
  expect text(tab, "#result") == "1 turn, and nobody got wet. That's par."
  tab.press("enter")
  expect text(tab, "#my-levels .tile") == "Twin Best 1, par 1"
  expect text(tab, "#total-stars") == "0 of 36 stars" and tab.stored(:local, "bests") is none
}

test "an unsound layout can't be tried" {
  set_time_limit(120s)
  tab = open_game()
  make_level(tab)
  (x, to_x) = each((360.0, 660.0), (440.0, 750.0))
  move_piece(tab, x, 360, to_x, 310)
  tab.press("t")
  expect tab.is_disabled("Try it")
  tab.click("Undo")
  expect tab.is_enabled("Try it")
}

test "an edit has to be won again, unless it's undone, and a reload changes neither" {
  set_time_limit(120s)
  tab = open_game()
  make_level(tab)
  win_trial(tab, twin.plan, [aim(0, 78, 9)])
  move_piece(tab, 360, 370, 210, 370)
  expect tab.is_disabled("Save")
  tab.click("Undo")
  expect tab.is_enabled("Save")
  move_piece(tab, 360, 370, 210, 370)
  tab.reload()
  keep_editing(tab)
  expect is_mabel_at(tab, 290, 370) and tab.is_disabled("Save")
  win_trial(tab, edited(twin.plan, :move(:floe(0), -150, 0)), [aim(0, 78, 9)])
  tab.reload()
  keep_editing(tab)
  tab.click("Save")
  expect text(tab, "#my-levels .tile") == "First Slide Par 2"
}

test "a friend gets exactly the level that was saved, and deleting it leaves its namesake's best" {
  set_time_limit(120s)
  tab = open_game()
  follow_hint(tab)
  make_ridgeless(tab)
  tab.click("Try it")
  _ = play_turns(tab, ridgeless.plan, [aim(0, 78, 9)])
  expect text(tab, "#result") == "2 turns, counting 1 swim. You can save this level."
  for button in ["Edit", "Save"] { tab.click(button) }
  link = copied_link(tab)
  expect link == link_to(ridgeless)
  friend = open_game(browser: "friend", address: link)
  expect text(friend, "#level") == "First Slide"
    and turns(friend) == 0
    and text(friend, "#par") == "2"
  _ = play_turns(friend, ridgeless.plan, [aim(0, 95, 9)])
  expect text(friend, "#result") == "1 turn, and nobody got wet. You beat the par of 2!"
  expect listed(friend) == ["First Slide Best 1, par 2"] and friend.stored(:local, "bests") is none
  delete_made(tab, "First Slide")
  expect text(tab, "#my-levels .tile") == "" and text(tab, "#level-1 small") == "Best 1, par 1"
}

test "the first of the shortest wins gives the par and the hints" {
  set_time_limit(120s)
  tab = open_game()
  make_ridgeless(tab)
  tab.click("Try it")
  for heading in [78, 95, 92] {
    _ = play_turns(tab, ridgeless.plan, [aim(0, heading, 9)])
    tab.click("Play again")
  }

  for button in ["Edit", "Save"] { tab.click(button) }
  expect copied_link(tab) == link_to(Design { ..ridgeless, par: 1, hints: [aim(0, 95, 9)] })
  for button in [css("#made-1"), "Hint", "Launch"] { tab.click(button) }
  expect (tab.stored(:local, "game") else "").contains(
    `"launches":[{"penguin":0,"heading":95,"strength":9}]`
  )
}

test "a copy of Slow Boat is sent with its sky, its current and any title" {
  set_time_limit(120s)
  tab = open_game()
  pick_level(tab, 8)
  make_level(tab)
  win_trial(tab, boat.plan, boat.hints)
  tab.type("Title", boat.title)
  tab.click("Save")
  expect copied_link(tab) == link_to(boat)
}

test "a saved draft is replaced without a question, and saving it again doesn't list it twice" {
  set_time_limit(120s)
  tab = open_game()
  make_level(tab)
  win_trial(tab, twin.plan, twin.hints)
  for button in ["Save", "Keep editing", "Save"] { tab.click(button) }
  expect text(tab, "#my-levels .tile") == "First Slide Par 1"
  tab.click("Make a level")
  expect tab.is_disabled("Save") and not tab.is_visible(css("dialog"))
}

test "if Save fails, the page says so, and the level can be played and sent" {
  set_time_limit(120s)
  tab = open_game()
  make_level(tab)
  win_trial(tab, twin.plan, twin.hints)
  tab.type("Title", "Twin")
  tab.set_storage_full(true)
  tab.click("Save")
  expect tab.has_text(css("#my-levels"), "This browser couldn't save My levels.")
  expect copied_link(tab) == link_to(twin)
  for button in ["Make a level", "Cancel", css("#made-1")] { tab.click(button) }
  follow_hint(tab)
  expect text(tab, "#result") == "1 turn, and nobody got wet. That's par."

  // Once there's room, Save can be tried again.
  tab.set_storage_full(false)
  keep_editing(tab)
  tab.click("Save")
  tab.reload()
  expect listed(tab) == ["Twin Best 1, par 1"]
}

test "a reload or a link in the middle of a trial finds the game in progress" {
  set_time_limit(120s)
  tab = open_game(address: link_to(boat))
  follow_hint(tab)
  make_level(tab)
  tab.click("Try it")
  _ = play_turns(tab, boat.plan, boat.hints[..2])
  expect turns(tab) == 2
  if each(true, false) { tab.reload() } else { tab.visit(link_to(boat)) }
  expect turns(tab) == 1 and text(tab, "#par") == "5"
  tab.click("Undo")
  expect turns(tab) == 0 and tab.is_disabled("Undo")
}

test "a win doesn't count for a layout that another tab has changed" {
  set_time_limit(120s)
  first = open_game()
  make_level(first)
  first.click("Try it")
  second = open_game()
  keep_editing(second)
  second.press("up")
  _ = play_turns(first, twin.plan, twin.hints)
  first.click("Back to editor")
  expect first.is_disabled("Save") and second.is_disabled("Save")
}

test "a trial is over par from its 21st turn, and that win can't be saved" {
  set_time_limit(300s)
  over_par = css("#turns.over")
  tab = open_game()
  make_level(tab)
  tab.click("Try it")
  expect message(tab) == "Gather the family in 20 turns or fewer, and you can save this level."
  var game = play_turns(tab, twin.plan, List.filled(20, aim(1, 80, 1)))
  expect turns(tab) == 20 and not tab.is_visible(over_par)
  launch(tab, edit game, aim(0, 78, 9))
  settle()
  expect turns(tab) == 21 and tab.is_visible(over_par)
  expect text(tab, "#result") == "21 turns, and nobody got wet. To save it, win in 20 or fewer."
  tab.click("Back to editor")
  expect tab.is_disabled("Save")
}
