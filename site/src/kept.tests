import test_tabs { BrowserTab }
import ./helpers { drag, follow_hint, lagoon, open_game, pick_level, settle, text, turns }

with test_tabs

test "a reload brings back a game in progress, but not one that's won" {
  set_time_limit(120s)
  tab = open_game()
  pick_level(tab, 7)
  follow_hint(tab)
  pick_level(tab, 7)
  expect turns(tab) == 1
  tab.reload()
  expect text(tab, "#level") == "7. Cold Plunge" and turns(tab) == 1
  expect tab.name_of(lagoon).contains("Bruno and Mabel and Dot on floe 2")
  follow_hint(tab)
  expect text(tab, "#result") == "3 turns, counting 1 swim. That's par."
  tab.reload()
  expect text(tab, "#level") == "1. First Slide" and turns(tab) == 0 and tab.is_disabled("Undo")
  tab.click("Levels")
  expect text(tab, "#level-7 small") == "Best 3, par 3"
}

test "a later visit brings back the open level, even if nobody has moved" {
  tab = open_game()
  pick_level(tab, 5)
  tab.close()
  expect text(open_game(), "#level") == "5. Revolving Door"
}

test "a swim that a reload cut short counts whole, and Undo takes it back" {
  tab = open_game()
  drag(tab, 440, 355, 440, 200)
  tab.pointer_up()
  expect turns(tab) == 1
  tab.reload()
  expect turns(tab) == 2 and tab.name_of(lagoon).contains("Mabel on floe 1")
  tab.click("Undo")
  expect turns(tab) == 0 and tab.is_disabled("Undo")
}

test "a win that a reload cut short counts, for its own level alone" {
  tab = open_game()
  for button in ["Hint", "Launch"] { tab.click(button) }
  expect tab.stored(:local, "bests") is none
  tab.reload()
  settle()
  expect tab.stored(:local, "bests") == `{"turns":{"First Slide":1}}`
  expect text(tab, "#level") == "2. Safe Flippers" and turns(tab) == 0
}

test "a kept game that can't be read opens the first level that's left, and the best results stay" {
  tab = open_game()
  follow_hint(tab)
  pick_level(tab, 7)
  follow_hint(tab)
  expect tab.stored(:local, "game") is not none
  tab.store(:local, "game", "[oops")
  tab.reload()
  expect text(tab, "#level") == "2. Safe Flippers" and turns(tab) == 0
  tab.click("Levels")
  expect text(tab, "#level-1 small") == "Best 1, par 1"
}

// The text that's kept after one turn of Safe Flippers.
const after_one_turn = `{"level":"Safe Flippers","launches":[{"penguin":0,"heading":114,"strength":7}],"turns":1,"places":[[695,412],[724,435],[930,270]]}`

fn open_with(kept: Str) -> BrowserTab {
  tab = open_game()
  tab.store(:local, "game", kept)
  tab.reload()
  tab
}

test "a game that this version has kept still opens" {
  tab = open_with(after_one_turn)
  expect text(tab, "#level") == "2. Safe Flippers" and turns(tab) == 1
}

test "a kept game that doesn't fit its level is left, and wins nothing" {
  set_time_limit(120s)
  winning = `{"penguin":2,"heading":236,"strength":7}`
  (part, change) = each(
    ("Safe Flippers", "Gone"),
    ("Safe Flippers", "Chicks First"),
    (`"penguin":0`, `"penguin":3`),
    (`"penguin":0`, `"penguin":-1`),
    ("114", "360"),
    ("114", "115"),
    (`"turns":1`, `"turns":0`),
    ("7}]", "7},{winning}]"),
    ("7}]", "7},{winning},{winning}]"),
  )
  tab = open_with(after_one_turn.replace(part, change))
  expect text(tab, "#level") == "1. First Slide" and turns(tab) == 0
  expect tab.stored(:local, "bests") is none
}

test "if the browser can't save, play goes on, and a reload doesn't bring back an earlier game" {
  tab = open_game()
  pick_level(tab, 2)
  follow_hint(tab)
  tab.set_storage_full(true)
  for button in ["Restart", "Undo"] { tab.click(button) }
  follow_hint(tab)
  expect text(tab, "#result") == "2 turns, and nobody got wet. That's par."
  tab.reload()
  expect text(tab, "#level") == "1. First Slide" and turns(tab) == 0
}

test "two tabs each play their own game, and the one that moved last is kept" {
  set_time_limit(120s)
  first = open_game()
  pick_level(first, 2)
  second = open_game()
  pick_level(second, 7)
  follow_hint(second)
  follow_hint(first)
  expect text(first, "#level") == "2. Safe Flippers" and text(second, "#level") == "7. Cold Plunge"
  second.reload()
  expect text(second, "#level") == "2. Safe Flippers" and turns(second) == 1
}
