import test_tabs { css }
import ./helpers {
  delete_made, follow_hint, link_to, listed, open_game, pick_level, pick_made, rename_made, settle,
  text, turns,
}
import ./levels/made { Design }
import ./levels/samples { ridgeless, twin }

with test_tabs

test "Delete asks first, and takes the level's best, and no other's" {
  set_time_limit(120s)
  tab = open_game()
  follow_hint(tab)
  for design in [twin, ridgeless] {
    tab.visit(link_to(design))
    follow_hint(tab)
  }

  delete_made(tab, "First Slide", answer: "Cancel")
  tab.click("Close")
  expect listed(tab) == ["Twin Best 1, par 1", "First Slide Best 2, par 2"]
  delete_made(tab, "First Slide")
  expect text(tab, "#level-1 small") == "Best 1, par 1"
  tab.click("Close")
  expect text(tab, "#level") == "2. Safe Flippers" and tab.is_disabled("Undo")
  tab.reload()
  expect listed(tab) == ["Twin Best 1, par 1"]
  tab.visit(link_to(ridgeless))
  expect listed(tab) == ["Twin Best 1, par 1", "First Slide Par 2"]
}

test "deleting a level that isn't open leaves the game as it is" {
  set_time_limit(120s)
  tab = open_game(address: link_to(twin))
  pick_level(tab, 7)
  follow_hint(tab)
  delete_made(tab, "Twin")
  tab.reload()
  expect text(tab, "#level") == "7. Cold Plunge" and turns(tab) == 1 and listed(tab).is_empty()
}

test "a deleted level's winning game isn't kept" {
  set_time_limit(120s)
  tab = open_game(address: link_to(twin))
  follow_hint(tab)
  tab.reload()
  expect tab.stored(:local, "game") is not none
  delete_made(tab, "Twin")
  expect tab.stored(:local, "game") is none
}

test "a level that another tab has deleted can be finished, but a win doesn't bring it back" {
  set_time_limit(120s)
  first = open_game(address: link_to(twin))
  second = open_game()
  delete_made(second, "Twin")
  follow_hint(first)
  expect text(first, "#result") == "1 turn, and nobody got wet. That's par."
  first.reload()
  expect text(first, "#level") == "1. First Slide" and listed(first).is_empty()
}

test "if another tab deletes a renamed level, its game keeps the title, and Rename stops asking" {
  set_time_limit(120s)
  first = open_game(address: link_to(twin))
  rename_made(first, 1, "Gift")
  for button in ["Levels", "Rename"] { first.click(button) }
  second = open_game()
  delete_made(second, "Gift")
  expect not first.is_visible(css("form")) and text(first, "#level") == "Gift"
  first.click("Close")
  expect listed(first).is_empty()
}

test "a game on a renamed level that's deleted earns no best when its old link is opened" {
  set_time_limit(120s)
  first = open_game(address: link_to(twin))
  rename_made(first, 1, "Gift")
  second = open_game()
  delete_made(second, "Gift")
  second.visit(link_to(twin))
  expect text(first, "#level") == "Gift"
  follow_hint(first)
  expect text(first, "#result") == "1 turn, and nobody got wet. That's par."
  for tab in [first, second] { expect listed(tab) == ["Twin Par 1"] }
  first.reload()
  for tab in [first, second] { expect listed(tab) == ["Twin Par 1"] }
  follow_hint(second)
  for tab in [first, second] { expect listed(tab) == ["Twin Best 1, par 1"] }
}

// How a game's level comes to be missing from what the browser has stored.
type Loss = deleted | never_saved

test "whatever is added after a game's level has gone, neither a win nor a reload gives it a best" {
  set_time_limit(120s)
  loss = each(Loss.all)
  (title, waits_for_win) = each(("Twin", false), ("Twin", true), ("Gift", false))
  first = open_game()
  first.set_storage_full(loss == :never_saved)
  first.visit(link_to(twin))
  rename_made(first, 1, "Gift")
  first.set_storage_full(false)
  second = open_game()
  if loss == :deleted { delete_made(second, "Gift") }
  second.visit(link_to(Design { ..twin, title }))
  for button in ["Hint", "Launch"] { first.click(button) }
  if waits_for_win { settle() }
  expect text(first, "#level") == "Gift"
  first.reload()
  expect text(first, "#level") == "1. First Slide" and listed(first) == ["{title} Par 1"]
}

test "a game on a deleted level earns no best when that very level is added again, and a new one does" {
  set_time_limit(120s)
  first = open_game(address: link_to(twin))
  second = open_game()
  delete_made(second, "Twin")
  second.visit(link_to(twin))
  follow_hint(first)
  expect text(first, "#result") == "1 turn, and nobody got wet. That's par."
  expect listed(first) == ["Twin Par 1"]
  pick_made(first, "Twin")
  expect turns(first) == 0 and first.is_disabled("Undo")
  follow_hint(first)
  for tab in [first, second] { expect listed(tab) == ["Twin Best 1, par 1"] }
}
