import test_tabs { css, wait }
import ./helpers { drag, follow_hint, open_game, pick_level, settle, text }

with test_tabs

test "a win dismisses Hint's question, and Enter goes on to the next level" {
  tab = open_game()
  drag(tab, 440, 355, 500, 370)
  tab.pointer_up()
  tab.click("Hint")
  expect tab.is_visible("Start over for a hint?")
  settle()
  expect not tab.is_visible("Start over for a hint?")
  expect text(tab, "#result") == "2 turns, counting 1 swim. It can be done in 1."
  tab.press("enter")
  expect text(tab, "#level") == "2. Safe Flippers"
}

test "whichever dialog a win comes behind, and however it closes, the main button gets the focus" {
  set_time_limit(120s)
  opener = each("Levels", "Help", "Hint")
  closer = each("button", "escape", "outside", "enter", "space")
  tab = open_game()
  drag(tab, 440, 355, 500, 370)
  tab.pointer_up()
  tab.click(opener)
  settle()
  expect tab.is_visible(css("dialog")) == (opener != "Hint")
  if opener != "Hint" {
    match closer {
      "button" => tab.click("Close")
      "escape" => tab.press("escape")
      "outside" => {
        tab.point_at(css("dialog"), -20, 20)
        tab.pointer_down()
        tab.pointer_up()
      }
      // A key that's still held mustn't press the button as well.
      else => {
        tab.focus("Close")
        tab.key_down(closer)
        wait(600ms)
        tab.key_repeat(closer)
        tab.key_up(closer)
      }
    }
  }

  expect not tab.is_visible(css("dialog")) and tab.is_focused("Next level")
  expect text(tab, "#result") == "2 turns, counting 1 swim. It can be done in 1."
}

test "on the last level, that button is See your stars" {
  set_time_limit(120s)
  tab = open_game()
  pick_level(tab, 12)
  for _ in 0..4 { follow_hint(tab) }
  for button in ["Hint", "Launch", "Help"] { tab.click(button) }
  settle()
  tab.click("Close")
  expect tab.is_focused("See your stars")
}

test "a dialog that's opened after the win gives the focus back to its own button" {
  tab = open_game()
  follow_hint(tab)
  for button in ["Help", "Close"] { tab.click(button) }
  expect tab.is_focused("Help")
}
