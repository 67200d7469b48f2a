import test_tabs { css, in_row }
import ./helpers {
  delete_made, follow_hint, link_to, listed, open_game, pick_level, pick_made, text, turns,
}
import ./levels/samples { ridgeless, twin }
import ./links { Copier }

with test_tabs

test "Copy link copies the whole address of that level" {
  set_time_limit(120s)
  tab = open_game(address: link_to(twin))
  tab.visit(link_to(ridgeless))
  tab.click("Levels")
  tab.click(in_row("Twin", "Copy link"))
  link = tab.copied() else panic("nothing was copied")
  expect link.starts_with("http") and link.ends_with(link_to(twin))
  expect tab.is_visible("Link copied.") and not tab.is_visible(css("#link"))
}

data RefusingCopier {}

RefusingCopier is Copier {
  fn write(self, _text: Str) -> Copier.write { :refused }
}

test "if copying is refused, the link is shown" with Copier = RefusingCopier {} {
  set_time_limit(120s)
  tab = open_game(address: link_to(twin))
  for button in ["Levels", "Copy link"] { tab.click(button) }
  expect tab.value(css("#link")).ends_with(link_to(twin)) and tab.is_focused(css("#link"))
  expect not tab.is_visible("Link copied.")
  tab.press("escape")
  expect tab.is_focused("Copy link")
}

test "a stored level whose hints miss its par is listed and can be deleted, but can't be played" {
  set_time_limit(120s)
  tab = open_game(address: link_to(twin))
  pick_level(tab, 7)
  follow_hint(tab)
  stored = tab.stored(:local, "my_levels") else panic("Twin wasn't saved")
  tab.store(:local, "my_levels", stored.replace(`"par":1`, `"par":2`))
  tab.reload()
  expect listed(tab) == ["Twin Par 2"]
  kept = tab.stored(:local, "game")
  pick_made(tab, "Twin")
  expect tab.is_visible("That level can't be played any more.")
  expect text(tab, "#level") == "7. Cold Plunge" and turns(tab) == 1
  delete_made(tab, "Twin")
  tab.click("Close")
  expect listed(tab).is_empty() and tab.stored(:local, "game") == kept
  expect text(tab, "#level") == "7. Cold Plunge" and turns(tab) == 1
}
