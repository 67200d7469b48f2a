import test_tabs { css, in_row }
import ./helpers { link_to, open_game }
import ./levels/samples { ridgeless, twin }

with test_tabs

test "Copy link copies the whole address of that level" {
  set_time_limit(120s)
  tab = open_game(address: link_to(twin))
  tab.visit(link_to(ridgeless))
  tab.click("Levels")
  tab.click(in_row("Twin", "Copy link"))
  link = tab.copied() else panic("nothing was copied")
  expect link.starts_with("http") and link.ends_with(link_to(twin))
  expect tab.is_visible("Link copied.") and not tab.is_visible(css("#link"))
}

data RefusingCopier {}

RefusingCopier is Copier {
  fn write(self, _text: Str) -> Copier.write { :refused }
}

test "if copying is refused, the link is shown" with Copier = RefusingCopier {} {
  set_time_limit(120s)
  tab = open_game(address: link_to(twin))
  for button in ["Levels", "Copy link"] { tab.click(button) }
  expect tab.value(css("#link")).ends_with(link_to(twin)) and tab.is_focused(css("#link"))
  expect not tab.is_visible("Link copied.")
  tab.press("escape")
  expect tab.is_focused("Copy link")
}
