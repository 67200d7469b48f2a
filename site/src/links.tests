import test_tabs { BrowserTab, css, open_blank_tab }
import ./helpers {
  color_at, follow_hint, link_to, listed, open_game, pick_level, pick_made, play_turns, settle,
  text, turns,
}
import ./levels/level { aim }
import ./levels/made { Design }
import ./levels/samples { boat, largest, overlapping, ridgeless, twin }

with test_tabs

const refusal = "That link isn't a level that can be played."

// A link that's pasted into the page's own tab changes just the fragment, and loads nothing.
fn open_link(tab: BrowserTab, link: Str, is_new_tab: Bool) -> BrowserTab {
  if not is_new_tab {
    tab.visit(link)
    return tab
  }

  tab.close()
  open_game(address: link)
}

test "a link opens its level, which keeps its game through a reload and the same link again" {
  set_time_limit(120s)
  var tab = open_game(address: link_to(boat))
  expect text(tab, "#level") == "Zoë's <b>boat</b> & #1?" and text(tab, "#par") == "5"
  expect color_at(tab, 900, 340).a > 0 and tab.address() == "/"
  for _ in 0..2 { follow_hint(tab) }
  tab.reload()
  expect text(tab, "#level") == boat.title and turns(tab) == 2
  tab = open_link(tab, link_to(boat), each(true, false))
  expect turns(tab) == 2 and listed(tab) == ["{boat.title} Par 5"]
  for _ in 0..3 { follow_hint(tab) }
  expect text(tab, "#result") == "5 turns, and nobody got wet. That's par."
  pick_level(tab, 7)
  follow_hint(tab)
  tab.reload()
  expect text(tab, "#level") == "7. Cold Plunge" and turns(tab) == 1
}

// This is Twin, with Mabel 9223372036854775807 units east of her floe's middle.
const far_east = "/#level=YXII-IRsLT5t2XB2fERUd2luAYXoOR1CiFGziOPwogT4UYut-LImywAf_________38AwMZSARQYUMDmiMCyxQBgogVPPv9ui634spj7SAAAAAAAAAAAGPAZhgEZcgEZDgFIAQEAAAAAAAEZQAEZ7gIZQAEZVAGhA4MWXYjK-AAYTgk"

test "a link that's cut short, has the wrong par, is unsound or is out of range changes nothing" {
  set_time_limit(120s)
  whole = link_to(twin)
  link = each(
    Text(far_east),
    Text(whole[..whole.size / 2 + 4]),
    link_to(Design { ..ridgeless, par: 1 }),
    link_to(overlapping),
    "/#level=",
    "/#level=%E0%",
    whole.replace("level=", "levl="),
  )
  var tab = open_game()
  pick_level(tab, 7)
  follow_hint(tab)
  kept = tab.stored(:local, "game")
  expect not tab.is_visible(refusal)
  tab = open_link(tab, link, each(true, false))
  expect tab.is_visible(refusal) and listed(tab).is_empty()
  expect text(tab, "#level") == "7. Cold Plunge" and turns(tab) == 1
  expect tab.stored_keys(:local) == ["game"] and tab.stored(:local, "game") == kept
}

test "a made level has its own best and kept game, whatever its title" {
  set_time_limit(120s)
  tab = open_game(address: link_to(ridgeless))
  expect text(tab, "#level") == "First Slide" and turns(tab) == 0 and text(tab, "#par") == "2"
  _ = play_turns(tab, ridgeless.plan, [aim(0, 95, 9)])
  expect text(tab, "#result") == "1 turn, and nobody got wet. You beat the par of 2!"
  tab.click("See my levels")
  expect text(tab, "#level-1 small") == "Par 1" and text(tab, "#total-stars") == "0 of 36 stars"
  expect tab.name_of(css("#my-levels .stars")) == "3 of 3 stars"

  // These differ from it in just the hints, and just the title.
  tab.visit(link_to(Design { ..ridgeless, par: 1, hints: [aim(0, 95, 9)] }))
  expect not tab.is_visible(css("dialog")) and turns(tab) == 0
  tab.visit(link_to(Design { ..ridgeless, title: "Other" }))
  tab.reload()
  expect text(tab, "#level") == "Other"
  expect listed(tab) == ["First Slide Best 1, par 2", "First Slide Par 1", "Other Par 2"]
  expect tab.stored(:local, "bests") is none
}

test "a made level is played like the twelve, and a win that a reload cut short counts" {
  set_time_limit(120s)
  tab = open_game(address: link_to(twin))
  _ = play_turns(tab, twin.plan, [aim(1, 80, 1)])
  pick_made(tab, "Twin")
  expect turns(tab) == 1
  for button in ["Hint", "Start over", "Undo"] { tab.click(button) }
  expect turns(tab) == 1
  for button in ["Restart", "Hint", "Launch"] { tab.click(button) }
  tab.reload()
  expect text(tab, "#level") == "1. First Slide" and listed(tab) == ["Twin Best 1, par 1"]
}

test "if a link's level can't be saved, the page says so, and it can still be played" {
  set_time_limit(120s)
  tab = open_game()
  tab.set_storage_full(true)
  tab.visit(link_to(twin))
  expect tab.has_text(css(".toast"), "This browser couldn't save My levels.")
  follow_hint(tab)
  expect text(tab, "#result") == "1 turn, and nobody got wet. That's par."
  expect listed(tab) == ["Twin Best 1, par 1"]
}

test "two tabs that each open a link and win keep both levels and both bests" {
  set_time_limit(120s)
  tabs = [twin, ridgeless].map(design => open_game(address: link_to(design)))
  for button in ["Hint", "Launch"] {
    for tab in tabs { tab.click(button) }
  }

  settle()
  for tab in tabs {
    expect listed(tab) == ["Twin Best 1, par 1", "First Slide Best 2, par 2"]
  }
}

test "the largest level opens from its link, and its hints win in its par of 20" {
  set_time_limit(300s)
  tab = open_game(address: link_to(largest))
  tab.resize(568, 320)
  expect text(tab, "#level") == largest.title and not tab.overflows_horizontally(css(".top-bar"))
  for _ in 0..20 { follow_hint(tab) }
  expect text(tab, "#result") == "20 turns, and nobody got wet. That's par."
}
