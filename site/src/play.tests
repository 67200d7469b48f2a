import test_tabs { css }
import ./helpers {
  drag, follow_hint, lagoon, message, open_game, pick_level, settle, slide, text, turns,
}
import ./levels/levels { levels }

with test_tabs

test "following the hints wins every level in its par" {
  set_time_limit(120s)
  index = each(0..levels.size)
  tab = open_game()
  pick_level(tab, index + 1)
  for _ in levels[index].route { follow_hint(tab) }
  expect turns(tab) == levels[index].par and tab.name_of(css(".stars")) == "3 of 3 stars"
  expect tab.is_disabled("Hint")
  expect tab.is_visible(if index + 1 == levels.size { "See your stars" } else { "Next level" })
}

test "a hint asks before it throws away the player's own launches" {
  tab = open_game()
  slide(tab, 440, 355, 440, 200)
  tab.click("Hint")
  tab.click("Cancel")
  expect turns(tab) == 2 and tab.is_disabled("Launch")
  tab.click("Hint")
  tab.click("Start over")
  expect turns(tab) == 0 and message(tab) == "Strength 9: Mabel will bring the family together."
}

test "after Undo, the hint goes back a step too" {
  tab = open_game()
  pick_level(tab, 2)
  follow_hint(tab)
  tab.click("Hint")
  expect message(tab) == "Strength 7: Pip will bring the family together."
  tab.click("Undo")
  tab.click("Hint")
  expect message(tab) == "Strength 7: Mabel will cross, and be caught."
}

test "a hint during the route's last slide has nothing to add" {
  tab = open_game()
  for button in ["Hint", "Launch", "Hint"] { tab.click(button) }
  settle()
  expect text(tab, "#result") == "1 turn, and nobody got wet. That's par."
}

test "a win by swimming is counted with its extra turn, and saved" {
  tab = open_game()
  slide(tab, 440, 355, 500, 370)
  expect text(tab, "#result") == "2 turns, counting 1 swim. It can be done in 1."
  expect tab.name_of(css(".stars")) == "2 of 3 stars"
  expect tab.stored(:local, "bests") == `{"turns":{"First Slide":2}}`
}

test "starting over twice is one step for Undo, which then goes on to the launch" {
  tab = open_game()
  pick_level(tab, 2)
  follow_hint(tab)
  for key in ["r", "r"] { tab.press(key) }
  expect turns(tab) == 0 and tab.is_enabled("Undo")
  tab.click("Undo")
  expect turns(tab) == 1 and tab.name_of(lagoon).contains("Mabel and Otto on floe 3")
  tab.click("Hint")
  expect not tab.is_visible("Start over for a hint?")
  expect message(tab) == "Strength 7: Pip will bring the family together."
  tab.click("Undo")
  expect turns(tab) == 0 and tab.is_disabled("Undo")
}

test "Undo takes back Hint's Start over" {
  tab = open_game()
  slide(tab, 440, 355, 440, 200)
  for button in ["Hint", "Start over"] { tab.click(button) }
  expect turns(tab) == 0 and tab.is_enabled("Undo")
  tab.click("Undo")
  expect turns(tab) == 2 and tab.is_disabled("Launch")
}

test "Undo takes back Play again, or picking the level that's just been won" {
  tab = open_game()
  follow_hint(tab)
  if each(true, false) { tab.click("Play again") } else { pick_level(tab, 1) }
  expect turns(tab) == 0 and tab.is_enabled("Undo")
  tab.click("Undo")
  expect text(tab, "#result") == "1 turn, and nobody got wet. That's par."
  expect tab.is_focused("Next level")
}

test "picking the open level just closes the list" {
  tab = open_game()
  pick_level(tab, 7)
  follow_hint(tab)
  tab.click("Hint")
  pick_level(tab, 7)
  expect turns(tab) == 1 and tab.is_enabled("Launch") and not tab.is_visible("Close")
}

test "a swim that a restart cut short counts whole after Undo" {
  tab = open_game()
  drag(tab, 440, 355, 440, 200)
  tab.pointer_up()
  expect turns(tab) == 1
  tab.click("Restart")
  expect tab.is_enabled("Undo")
  tab.click("Undo")
  expect turns(tab) == 2 and tab.name_of(lagoon).contains("Mabel on floe 1")
  tab.click("Undo")
  expect turns(tab) == 0
}

test "a win that a restart cut short counts only once Undo brings it back" {
  tab = open_game()
  for button in ["Hint", "Launch", "Restart"] { tab.click(button) }
  settle()
  expect tab.stored(:local, "bests") is none and tab.is_enabled("Undo")
  tab.click("Undo")
  expect tab.is_visible("All together!")
  expect tab.stored(:local, "bests") == `{"turns":{"First Slide":1}}`
}
