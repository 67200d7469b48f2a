import test_tabs
import ./helpers { drag, open_game, settle, text }

with test_tabs

test "a win dismisses Hint's question, and Enter goes on to the next level" {
  tab = open_game()
  drag(tab, 440, 355, 500, 370)
  tab.pointer_up()
  tab.click("Hint")
  expect tab.is_visible("Start over for a hint?")
  settle()
  expect not tab.is_visible("Start over for a hint?")
  expect text(tab, "#result") == "2 turns, counting 1 swim. It can be done in 1."
  tab.press("enter")
  expect text(tab, "#level") == "2. Safe Flippers"
}
