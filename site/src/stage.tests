import test_tabs
import ./helpers { is_snow_at, open_game }

with test_tabs

test "the first level's floes are drawn where they lie, with water between them" {
  tab = open_game()
  expect is_snow_at(tab, 290, 370) and is_snow_at(tab, 620, 320)
  expect not is_snow_at(tab, 550, 400) and not is_snow_at(tab, 230, 370)
}
