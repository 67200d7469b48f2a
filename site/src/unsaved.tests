import test_tabs { BrowserTab, css, wait }
import ./helpers { follow_hint, link_to, make_level, open_game, play_turns, text }
import ./levels/level { aim }
import ./levels/made { Design }
import ./levels/plan { Plan, Plate }
import ./levels/samples { twin }

with test_tabs

// The second kind is Stet's own.
const any_notice = ".toast, #notices > *"

const best_failure = "This browser couldn't save your best."

fn expect_buttons_clear(tab: BrowserTab) {
  buttons = tab.bounding_boxes(css(".result button"))
  covers = tab.bounding_boxes(css(any_notice))
  expect buttons.size == 2 and not covers.is_empty()
  for cover in covers { expect not buttons.any(button => button.overlaps(cover)) }
}

fn expect_only_notice(tab: BrowserTab, notice: Str) {
  expect tab.is_visible(notice) and tab.count(css(any_notice)) == 1
}

fn win_next_level(tab: BrowserTab) {
  tab.click("Next level")
  for _ in 0..2 { follow_hint(tab) }
}

test "each best that can't be saved brings a notice, which leaves the card's buttons clear" {
  set_time_limit(120s)
  (width, height) = each((1200, 900), (320, 568), (568, 320))
  tab = open_game()
  tab.resize(width, height)
  tab.set_storage_full(true)
  follow_hint(tab)
  expect_buttons_clear(tab)
  expect tab.is_visible(best_failure)
  tab.click("Dismiss")
  expect not tab.is_visible(css(any_notice))
  win_next_level(tab)
  expect_buttons_clear(tab)
  expect tab.is_visible(best_failure)
  tab.set_storage_full(false)
  win_next_level(tab)
  expect not tab.is_visible(css(any_notice))
  tab.reload()
  tab.click("Levels")
  expect text(tab, "#total-stars") == "9 of 36 stars"
}

const windows: List<(Int, Int)> = [
  (320, 568), (568, 320), (390, 741), (559, 600), (720, 721), (844, 390), (901, 501), (1050, 741),
]

type Won = numbered | made | trial

// It's won in the southeast corner, so in some windows the card goes to the top.
const cornered = Design {
  ..twin,
  plan: Plan {
    ..twin.plan,
    plates: twin.plan.plates.map(plate => Plate { ..plate, x: plate.x + 270, y: plate.y + 185 }),
  },
}

test "however many saves fail, no notice covers a button of any card, at either end of any window" {
  set_time_limit(120s)
  tab = open_game()
  tab.set_storage_full(true)
  won = each(Won.all)
  match won {
    :numbered => follow_hint(tab)
    :made => {
      for design in [twin, cornered] { tab.visit(link_to(design)) }
      follow_hint(tab)
    }
    :trial => {
      make_level(tab)
      tab.click("Try it")
      _ = play_turns(tab, twin.plan, twin.hints)
    }
  }

  // Each bad link's notice pushes the others along.
  for _ in 0..3 {
    tab.click("Sound")
    tab.visit("/#bad")
  }

  var ends = Set<Bool>()
  for (width, height) in windows {
    tab.resize(width, height)
    wait(400ms)
    expect_buttons_clear(tab)
    ends.add(tab.is_visible(css("#card-room.high")))
  }

  expect ends.size == (if won == :made { 2 } else { 1 })
}

test "every better best brings its notice, on one of the twelve or a made level" {
  set_time_limit(120s)
  tab = open_game(address: each("/", link_to(twin)))
  tab.set_storage_full(true)
  for wasted in [2, 1, 0] {
    game = play_turns(tab, twin.plan, List.filled(wasted, aim(1, 80, 1)) + twin.hints)
    expect game.turns() == wasted + 1 and tab.has_text(css(any_notice), "couldn't")
    for button in ["Dismiss", "Play again"] { tab.click(button) }
  }
}

test "a best's notice waits to be read, and a win that's no better doesn't bring it again" {
  set_time_limit(120s)
  tab = open_game()
  tab.set_storage_full(true)
  follow_hint(tab)
  wait(20s)
  expect tab.is_visible(best_failure)
  for button in ["Dismiss", "Play again"] { tab.click(button) }
  follow_hint(tab)
  expect tab.is_visible("All together!") and not tab.is_visible(css(any_notice))
}

test "failed saves show one notice at a time, which goes once that thing is saved" {
  set_time_limit(120s)
  sound_failure = "This browser couldn't save your choice of sound."
  tab = open_game()
  tab.set_storage_full(true)
  tab.click("Sound")
  expect tab.attribute("Sound", "aria-pressed") == "false"
  expect_only_notice(tab, sound_failure)
  follow_hint(tab)
  expect_only_notice(tab, best_failure)
  tab.click("Sound")
  expect_only_notice(tab, sound_failure)
  tab.set_storage_full(false)
  tab.click("Sound")
  expect not tab.is_visible(css(any_notice))
  tab.reload()
  expect tab.attribute("Sound", "aria-pressed") == "false"
}
