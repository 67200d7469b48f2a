import test_tabs { BrowserTab, css }
import ./helpers { drag, is_mabel_at, open_game, pick_level, settle, slide, text, turns }
import ./levels/levels { levels }

with test_tabs

fn win_first_level(tab: BrowserTab) { slide(tab, 440, 355, 880, 280) }

// Pip slides into her own ridge, which uses a turn and changes little.
fn waste_turn(tab: BrowserTab) { slide(tab, 770, 385, 840, 400) }

test "a win at par earns three stars, and leads to the next level" {
  tab = open_game()
  expect not tab.is_visible("All together!")
  win_first_level(tab)
  expect tab.is_visible("All together!") and tab.name_of(css(".stars")) == "3 of 3 stars"
  expect text(tab, "#result") == "1 turn, and nobody got wet. That's par."
  tab.click("Next level")
  expect text(tab, "#level") == "2. Safe Flippers" and text(tab, "#par") == "2"
  expect turns(tab) == 0 and tab.is_disabled("Undo") and is_mabel_at(tab, 300, 240)
}

test "only the best result is kept, and a reload goes on from the first level that's left" {
  set_time_limit(120s)
  tab = open_game()
  waste_turn(tab)
  win_first_level(tab)
  expect text(tab, "#result") == "2 turns, and nobody got wet. It can be done in 1."
  expect tab.name_of(css(".stars")) == "2 of 3 stars"
  tab.click("Play again")
  win_first_level(tab)
  tab.click("Play again")
  waste_turn(tab)
  win_first_level(tab)

  tab.reload()
  expect text(tab, "#level") == "2. Safe Flippers"
  tab.click("Levels")
  expect text(tab, "#level-1 small") == "Best 1, par 1" and text(tab, "#level-2 small") == "Par 2"
}

test "Undo takes a win off the board, but not out of the best results" {
  tab = open_game()
  win_first_level(tab)
  tab.click("Undo")
  expect turns(tab) == 0 and not tab.is_visible("All together!") and is_mabel_at(tab, 440, 370)
  expect tab.stored(:local, "bests") == `{"turns":{"First Slide":1}}`
}

test "the picker adds up the stars" {
  tab = open_game()
  tab.store(:local, "bests", `{"turns":{"First Slide":9,"Chicks First":4,"The Ferry":2,"Gone":1}}`)
  tab.click("Levels")
  stars = [1, 2, 3, 4].map(number => tab.name_of(css("#level-{number} .stars")))
  expect stars == ["1 of 3 stars", "0 of 3 stars", "2 of 3 stars", "3 of 3 stars"]
  expect text(tab, "#total-stars") == "6 of {levels.size * 3} stars"
}

test "a winning slide that's cut short by a change of level wins neither" {
  tab = open_game()
  drag(tab, 440, 355, 880, 280)
  tab.pointer_up()
  pick_level(tab, 3)
  settle()
  expect text(tab, "#level") == "3. Chicks First" and turns(tab) == 0
  expect tab.stored(:local, "bests") is none
}

test "best results that can't be read start the game afresh" {
  tab = open_game()
  tab.store(:local, "bests", "[oops")
  tab.reload()
  expect text(tab, "#level") == "1. First Slide"
}
