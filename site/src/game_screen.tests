import test_tabs { BrowserTab, TestColor, wait }
import ./helpers {
  color_at, drag, is_mabel_at, is_snow_at, lagoon, launch, north_shore, open_game, pick_level,
  play_turns, point_at, settle, turns,
}
import ./levels/level { aim }
import ./levels/levels { levels }

with test_tabs

test "the first level's floes are drawn where they lie, with water between them" {
  tab = open_game()
  expect is_snow_at(tab, 290, 370) and is_snow_at(tab, 620, 320)
  expect not is_snow_at(tab, 550, 400) and not is_snow_at(tab, 230, 370)
}

test "each penguin is drawn on its own perch" {
  tab = open_game()
  expect is_mabel_at(tab, 440, 370)
  expect not is_mabel_at(tab, 770, 400) and not is_snow_at(tab, 770, 384)
}

test "the guide is gold for a dry slide and red for a wet one, with the recoil behind" {
  gold = TestColor { r: 255, g: 177, b: 0, a: 255 }
  red = TestColor { r: 255, g: 95, b: 87, a: 255 }
  blue = TestColor { r: 34, g: 195, b: 230, a: 255 }
  tab = open_game()
  drag(tab, 440, 355, 800, 370)
  expect color_at(tab, 700, 370) == gold and color_at(tab, 340, 370) == blue

  // Pip is in the way, so the line stops short of the ridge.
  expect is_snow_at(tab, 848, 370)

  // The floe ends near y = 255, and a full launch skims about 150 further.
  point_at(tab, 440, 50)
  expect color_at(tab, 440, 190) == red and color_at(tab, 440, 60) != red
  expect color_at(tab, 440, 470) == blue and is_snow_at(tab, 700, 370)
}

test "a floe's ghost is drawn where the floe will come to rest" {
  tab = open_game()
  expect color_at(tab, 220, 370).a == 0
  drag(tab, 440, 355, 800, 370)
  expect color_at(tab, 220, 370).a > 0 and color_at(tab, 160, 370).a == 0
  tab.pointer_up()
  settle()
  expect is_snow_at(tab, 220, 370) and not is_snow_at(tab, 160, 370)
}

test "a penguin's ghost is drawn where the penguin will end up" {
  tab = open_game()
  expect is_snow_at(tab, 810, 370)
  drag(tab, 440, 355, 800, 370)
  expect not is_snow_at(tab, 810, 370)
  scarf = color_at(tab, 798, 350)
  expect scarf.r > scarf.g + 25
  tab.pointer_up()
  settle()
  expect not is_snow_at(tab, 810, 370)
}

test "ridges and rocks are drawn where they stand" {
  tab = open_game()
  ridge = color_at(tab, 905, 320)
  expect ridge.a == 255 and ridge.r < 150 and ridge.b > 200
  pick_level(tab, 7)
  rock = color_at(tab, 480, 575)
  expect rock.a == 255 and rock.b < 150
}

test "Bruno is drawn faintly while he swims under a rock, and climbs out beyond it" {
  set_time_limit(120s)
  tab = open_game()
  pick_level(tab, 6)
  var game = play_turns(tab, levels[5].plan, [aim(0, 166, 10)])
  bare_rock = greenness_at(tab, 535, 482)
  launch(tab, edit game, aim(0, 187, 7))
  wait(2s)

  // His green scarf passes over open water, and then the rock.
  tab.set_frame_rate(30)
  var in_water = 0, under_rock = 0
  for _ in 0..45 {
    wait(33ms)
    in_water = max(in_water, greenness_at(tab, 420, 493))
    under_rock = max(under_rock, greenness_at(tab, 535, 482))
  }

  expect in_water > 80 and bare_rock + 10 < under_rock < 50
  tab.set_frame_rate(5)
  settle()
  expect turns(tab) == 4 and tab.name_of(lagoon).contains("Bruno and Dot on floe 3")
}

fn greenness_at(tab: BrowserTab, x: F64, y: F64) -> Int {
  color = tab.color_at(lagoon, x, y + north_shore)
  (color.g - color.r) * color.a / 255
}
