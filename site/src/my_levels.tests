import test_tabs
import ./helpers {
  delete_made, follow_hint, link_to, listed, open_game, pick_level, pick_made, text, turns,
}
import ./levels/samples { twin }

with test_tabs

test "a stored level whose hints miss its par is listed and can be deleted, but can't be played" {
  set_time_limit(120s)
  tab = open_game(address: link_to(twin))
  pick_level(tab, 7)
  follow_hint(tab)
  stored = tab.stored(:local, "my_levels") else panic("Twin wasn't saved")
  tab.store(:local, "my_levels", stored.replace(`"par":1`, `"par":2`))
  tab.reload()
  expect listed(tab) == ["Twin Par 2"]
  kept = tab.stored(:local, "game")
  pick_made(tab, "Twin")
  expect tab.is_visible("That level can't be played any more.")
  expect text(tab, "#level") == "7. Cold Plunge" and turns(tab) == 1
  delete_made(tab, "Twin")
  tab.click("Close")
  expect listed(tab).is_empty() and tab.stored(:local, "game") == kept
  expect text(tab, "#level") == "7. Cold Plunge" and turns(tab) == 1
}
