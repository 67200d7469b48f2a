import test_tabs { BrowserTab, css }
import ./helpers { message, open_game, pick_level, settle, slide, text, turns }

with test_tabs

fn follow_hint(tab: BrowserTab) {
  tab.click("Hint")
  tab.click("Launch")
  settle()
}

test "following the hints wins every level in its par" {
  set_time_limit(120s)
  index = each(0..levels.size)
  tab = open_game()
  pick_level(tab, index + 1)
  for _ in levels[index].route { follow_hint(tab) }
  expect turns(tab) == levels[index].par and tab.name_of(css(".stars")) == "3 of 3 stars"
  expect tab.is_disabled("Hint")
  expect tab.is_visible(if index + 1 == levels.size { "See your stars" } else { "Next level" })
}

test "a hint asks before it throws away the player's own launches" {
  tab = open_game()
  slide(tab, 440, 355, 440, 200)
  tab.click("Hint")
  tab.click("Cancel")
  expect turns(tab) == 2 and tab.is_disabled("Launch")
  tab.click("Hint")
  tab.click("Start over")
  expect turns(tab) == 0 and message(tab) == "Strength 9: Mabel will bring the family together."
}

test "after Undo, the hint goes back a step too" {
  tab = open_game()
  pick_level(tab, 2)
  follow_hint(tab)
  tab.click("Hint")
  expect message(tab) == "Strength 7: Pip will bring the family together."
  tab.click("Undo")
  tab.click("Hint")
  expect message(tab) == "Strength 7: Mabel will cross, and be caught."
}

test "a hint during the route's last slide has nothing to add" {
  tab = open_game()
  for button in ["Hint", "Launch", "Hint"] { tab.click(button) }
  settle()
  expect text(tab, "#result") == "1 turn, and nobody got wet. That's par."
}

test "a win by swimming is counted with its extra turn, and saved" {
  tab = open_game()
  slide(tab, 440, 355, 500, 370)
  expect text(tab, "#result") == "2 turns, counting 1 swim. It can be done in 1."
  expect tab.name_of(css(".stars")) == "2 of 3 stars"
  expect tab.stored(:local, "bests") == `{"turns":{"First Slide":2}}`
}
