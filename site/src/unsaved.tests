import test_tabs { BrowserTab, css }
import ./helpers { follow_hint, open_game, text }

with test_tabs

// The second kind is Stet's own.
const any_notice = ".toast, #notices > *"

const best_failure = "This browser couldn't save your best."

fn expect_buttons_clear(tab: BrowserTab) {
  buttons = tab.bounding_boxes(css(".result button"))
  covers = tab.bounding_boxes(css(any_notice))
  expect buttons.size == 2 and not covers.is_empty()
  for cover in covers { expect not buttons.any(button => button.overlaps(cover)) }
}

fn win_next_level(tab: BrowserTab) {
  tab.click("Next level")
  for _ in 0..2 { follow_hint(tab) }
}

test "each best that can't be saved brings a notice, which leaves the card's buttons clear" {
  set_time_limit(120s)
  (width, height) = each((1200, 900), (320, 568), (568, 320))
  tab = open_game()
  tab.resize(width, height)
  tab.set_storage_full(true)
  follow_hint(tab)
  expect_buttons_clear(tab)
  expect tab.is_visible(best_failure)
  tab.click("Dismiss")
  expect not tab.is_visible(css(any_notice))
  win_next_level(tab)
  expect_buttons_clear(tab)
  expect tab.is_visible(best_failure)
  tab.set_storage_full(false)
  win_next_level(tab)
  expect not tab.is_visible(css(any_notice))
  tab.reload()
  tab.click("Levels")
  expect text(tab, "#total-stars") == "9 of 36 stars"
}
