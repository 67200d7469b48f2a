import test_tabs { css, in_row }
import ./helpers { delete_made, follow_hint, link_to, listed, open_game, pick_level, text, turns }
import ./levels/samples { ridgeless, twin }
import ./links { Copier }

with test_tabs

test "Copy link copies the whole address of that level" {
  set_time_limit(120s)
  tab = open_game(address: link_to(twin))
  tab.visit(link_to(ridgeless))
  tab.click("Levels")
  tab.click(in_row("Twin", "Copy link"))
  link = tab.copied() else panic("nothing was copied")
  expect link.starts_with("http") and link.ends_with(link_to(twin))
  expect tab.is_visible("Link copied.") and not tab.is_visible(css("#link"))
}

data RefusingCopier {}

RefusingCopier is Copier {
  fn write(self, _text: Str) -> Copier.write { :refused }
}

test "if copying is refused, the link is shown" with Copier = RefusingCopier {} {
  set_time_limit(120s)
  tab = open_game(address: link_to(twin))
  for button in ["Levels", "Copy link"] { tab.click(button) }
  expect tab.value(css("#link")).ends_with(link_to(twin)) and tab.is_focused(css("#link"))
  expect not tab.is_visible("Link copied.")
  tab.press("escape")
  expect tab.is_focused("Copy link")
}

test "Delete asks first, and takes the level's best, and no other's" {
  set_time_limit(120s)
  tab = open_game()
  follow_hint(tab)
  for design in [twin, ridgeless] {
    tab.visit(link_to(design))
    follow_hint(tab)
  }

  delete_made(tab, "First Slide", answer: "Cancel")
  tab.click("Close")
  expect listed(tab) == ["Twin Best 1, par 1", "First Slide Best 2, par 2"]
  delete_made(tab, "First Slide")
  expect text(tab, "#level-1 small") == "Best 1, par 1"
  tab.click("Close")
  expect text(tab, "#level") == "2. Safe Flippers" and tab.is_disabled("Undo")
  tab.reload()
  expect listed(tab) == ["Twin Best 1, par 1"]
  tab.visit(link_to(ridgeless))
  expect listed(tab) == ["Twin Best 1, par 1", "First Slide Par 2"]
}

test "deleting a level that isn't open leaves the game as it is" {
  set_time_limit(120s)
  tab = open_game(address: link_to(twin))
  pick_level(tab, 7)
  follow_hint(tab)
  delete_made(tab, "Twin")
  tab.reload()
  expect text(tab, "#level") == "7. Cold Plunge" and turns(tab) == 1 and listed(tab).is_empty()
}

test "a deleted level's winning game isn't kept" {
  set_time_limit(120s)
  tab = open_game(address: link_to(twin))
  follow_hint(tab)
  tab.reload()
  expect tab.stored(:local, "game") is not none
  delete_made(tab, "Twin")
  expect tab.stored(:local, "game") is none
}

test "a level that another tab has deleted can be finished, but a win doesn't bring it back" {
  set_time_limit(120s)
  first = open_game(address: link_to(twin))
  second = open_game()
  delete_made(second, "Twin")
  follow_hint(first)
  expect text(first, "#result") == "1 turn, and nobody got wet. That's par."
  first.reload()
  expect text(first, "#level") == "1. First Slide" and listed(first).is_empty()
}
