import test_tabs
import ./helpers { is_mabel_at, is_snow_at, open_game }

with test_tabs

test "the first level's floes are drawn where they lie, with water between them" {
  tab = open_game()
  expect is_snow_at(tab, 290, 370) and is_snow_at(tab, 620, 320)
  expect not is_snow_at(tab, 550, 400) and not is_snow_at(tab, 230, 370)
}

test "each penguin is drawn on its own perch" {
  tab = open_game()
  expect is_mabel_at(tab, 440, 370)
  expect not is_mabel_at(tab, 770, 400) and not is_snow_at(tab, 770, 384)
}
