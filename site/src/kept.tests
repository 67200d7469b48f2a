import test_tabs
import ./helpers { drag, follow_hint, lagoon, open_game, pick_level, settle, text, turns }

with test_tabs

test "a reload brings back a game in progress, but not one that's won" {
  set_time_limit(120s)
  tab = open_game()
  pick_level(tab, 7)
  follow_hint(tab)
  pick_level(tab, 7)
  expect turns(tab) == 1
  tab.reload()
  expect text(tab, "#level") == "7. Cold Plunge" and turns(tab) == 1
  expect tab.name_of(lagoon).contains("Bruno and Mabel and Dot on floe 2")
  follow_hint(tab)
  expect text(tab, "#result") == "3 turns, counting 1 swim. That's par."
  tab.reload()
  expect text(tab, "#level") == "1. First Slide" and turns(tab) == 0 and tab.is_disabled("Undo")
  tab.click("Levels")
  expect text(tab, "#level-7 small") == "Best 3, par 3"
}

test "so does a later visit, even to a level where nobody has moved" {
  tab = open_game()
  pick_level(tab, 5)
  tab.close()
  expect text(open_game(), "#level") == "5. Revolving Door"
}

test "a swim that a reload cut short counts whole, and Undo takes it back" {
  tab = open_game()
  drag(tab, 440, 355, 440, 200)
  tab.pointer_up()
  expect turns(tab) == 1
  tab.reload()
  expect turns(tab) == 2 and tab.name_of(lagoon).contains("Mabel on floe 1")
  tab.click("Undo")
  expect turns(tab) == 0 and tab.is_disabled("Undo")
}

test "a win that a reload cut short counts, for its own level alone" {
  tab = open_game()
  for button in ["Hint", "Launch"] { tab.click(button) }
  expect tab.stored(:local, "bests") is none
  tab.reload()
  settle()
  expect tab.stored(:local, "bests") == `{"turns":{"First Slide":1}}`
  expect text(tab, "#level") == "2. Safe Flippers" and turns(tab) == 0
}

test "a kept game that can't be read opens the first level that's left, and the best results stay" {
  tab = open_game()
  follow_hint(tab)
  pick_level(tab, 7)
  follow_hint(tab)
  expect tab.stored(:local, "game") is not none
  tab.store(:local, "game", "[oops")
  tab.reload()
  expect text(tab, "#level") == "2. Safe Flippers" and turns(tab) == 0
  tab.click("Levels")
  expect text(tab, "#level-1 small") == "Best 1, par 1"
}
