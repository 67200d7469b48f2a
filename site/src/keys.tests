import test_tabs { wait }
import ./helpers { drag, message, open_game, settle, text, turns }

with test_tabs

test "a level can be won, and the next one begun, without a pointer" {
  set_time_limit(120s)
  tab = open_game()
  for key in ["left", "left", "up", "up", "up", "up", "down"] { tab.press(key) }
  expect message(tab) == "Strength 9: Mabel will bring the family together."
  tab.press("space")
  settle()
  expect text(tab, "#result") == "1 turn, and nobody got wet. That's par."
  tab.press("space")
  expect text(tab, "#level") == "2. Safe Flippers"
}

test "the left arrow turns the aim counterclockwise, and on past north" {
  set_time_limit(120s)
  tab = open_game()
  tab.press("n")

  // Pip starts at 289 degrees. Her ridge lies between about 15 and 140.
  for _ in 0..=20 { tab.press("left") }
  expect message(tab) == "Strength 7: Pip will fall in, which costs an extra turn."
  for _ in 0..20 { tab.press("left") }
  expect message(tab) == "Strength 7: Pip will stay on this floe."
  for _ in 0..24 { tab.press("left") }
  expect message(tab) == "Strength 7: Pip will fall in, which costs an extra turn."
}

test "a key that's pressed during a drag stops it from launching" {
  tab = open_game()
  drag(tab, 440, 355, 880, 280)
  tab.press(each("escape", "r", "n", "left"))
  tab.pointer_up()
  expect turns(tab) == 0
}

test "Space launches once, and doesn't also press the button that was clicked last" {
  tab = open_game()
  tab.click("Restart")
  for key in ["up", "space", "space"] { tab.press(key) }
  expect turns(tab) == 1
  tab.press("z")
  expect turns(tab) == 0
}

test "the keys don't reach the game while the help is open" {
  tab = open_game()
  tab.click("Help")
  expect tab.is_visible("Next penguin")
  tab.press("left")
  tab.press("escape")
  expect not tab.is_visible("Next penguin") and tab.is_disabled("Launch")
}

test "an aim that's begun around the winning slide doesn't keep Space from going on" {
  tab = open_game()
  tab.click("Hint")
  for key in ["space", "n", "left"] { tab.press(key) }
  settle()
  for key in ["left", "space"] { tab.press(key) }
  expect text(tab, "#level") == "2. Safe Flippers"
}

test "a Space that's held through the winning slide doesn't skip the result" {
  tab = open_game()
  tab.click("Hint")
  tab.key_down("space")
  wait(1s)
  tab.key_repeat("space")
  tab.key_up("space")
  expect tab.is_visible("All together!")
}

test "a key that's held on any button does just what one press does" {
  set_time_limit(120s)
  key = each("enter", "space")
  button = each("Launch", "Hint", "Sound")
  expect screen_after(key, button, is_held: true) == screen_after(key, button, is_held: false)
}

fn screen_after(key: Str, button: Str, is_held: Bool) -> Text {
  tab = open_game(browser: if is_held { "holder" } else { "presser" })
  if button == "Launch" { tab.click("Hint") }
  tab.focus(button)
  tab.key_down(key)
  for _ in 0..3 {
    wait(600ms)
    if is_held { tab.key_repeat(key) }
  }

  tab.key_up(key)
  screen = tab.screen()
  tab.close()
  screen
}
