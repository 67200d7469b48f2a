import test_tabs { css, wait }
import ./helpers {
  drag, is_mabel_at, is_snow_at, lagoon, message, open_game, pick_level, play_turns, point_at,
  settle, take_aim, turns,
}
import ./levels/level { aim }
import ./levels/levels { levels }
import ./levels/samples { pip_against_dot }
import ./rules/geometry { direction }

with test_tabs

test "doing what the first tip says gathers the family, and shoves both floes" {
  tab = open_game()
  expect message(tab)
    == "Gather the family on one floe. Drag from Mabel to the blue ridge, and let go."
  expect tab.name_of(lagoon) == "A lagoon of 2 floes, with Mabel on floe 1, Pip on floe 2"
  drag(tab, 440, 355, 880, 280)
  expect message(tab) == "Strength 10: Mabel will bring the family together." and turns(tab) == 0
  tab.pointer_up()
  settle()
  expect turns(tab) == 1
  expect tab.name_of(lagoon) == "A lagoon of 2 floes, with Mabel and Pip on floe 2"
  expect is_snow_at(tab, 230, 370) and not is_snow_at(tab, 500, 370) and is_snow_at(tab, 930, 320)
}

test "a short drag is a weak launch, and the swim costs one more turn" {
  tab = open_game()
  drag(tab, 440, 355, 500, 370)
  expect message(tab) == "Strength 1: Mabel will swim to the family, which costs an extra turn."
  tab.pointer_up()
  expect turns(tab) == 1
  wait(1s)
  expect message(tab) == "Splash! Mabel swims to the nearest free edge. That's one extra turn."
  settle()
  expect turns(tab) == 2
}

test "dragging back onto the penguin calls the launch off" {
  tab = open_game()
  drag(tab, 440, 355, 880, 280)
  point_at(tab, 460, 380)
  tab.pointer_up()
  expect turns(tab) == 0 and tab.is_disabled("Launch")
}

test "dragging back onto the top of Bruno's head calls the launch off" {
  tab = open_game()
  pick_level(tab, 3)
  drag(tab, 430, 255, 800, 300)
  point_at(tab, 430, 219)
  tab.pointer_up()
  expect turns(tab) == 0
}

test "a finger that comes back near enough to pick the penguin up calls the launch off" {
  tab = open_game(is_touch: true)
  tab.resize(340, 900)
  tab.finger_down(lagoon, 155, 362)
  tab.finger_move(lagoon, 200, 590)
  tab.finger_move(lagoon, 155, 344)
  tab.finger_up()
  expect turns(tab) == 0
}

test "a drag aims only once it's too far off to pick the penguin up, and then starts gently" {
  set_time_limit(120s)
  (width, height) = each((1200, 900), (340, 900), (740, 360))
  tab = open_game()
  tab.resize(width, height)
  grabbable = css("#lagoon.grabbable")
  mabel = Camera(width, height).pixel_of(xy(440, 370))
  tab.point_at(lagoon, mabel.x, mabel.y)
  tab.pointer_down()
  for degrees in 0..360 by 90 {
    var pixel = mabel
    tab.point_at(lagoon, pixel.x, pixel.y)
    expect tab.is_visible(grabbable)
    while tab.is_disabled("Launch") {
      pixel += direction(F64(degrees)) * 7.0
      tab.point_at(lagoon, pixel.x, pixel.y)
    }

    expect not tab.is_visible(grabbable) and message(tab).starts_with("Strength 1:")
  }
}

test "a wobbly tap at the edge of a penguin only chooses it" {
  tab = open_game()
  drag(tab, 770, 338, 770, 333)
  tab.pointer_up()
  expect turns(tab) == 0 and tab.attribute("Pip", "aria-pressed") == "true"
}

test "a press on the water only aims, and Launch does the rest, once" {
  tab = open_game()
  drag(tab, 440, 200, 440, 200)
  tab.pointer_up()
  expect turns(tab) == 0 and message(tab).starts_with("Strength 5: Mabel will fall in")
  tab.click("Launch")
  expect turns(tab) == 1 and tab.is_disabled("Launch")
}

test "a drag that ends while the ice is moving launches nobody, but keeps its aim" {
  tab = open_game()
  drag(tab, 440, 355, 440, 200)
  tab.pointer_up()
  drag(tab, 770, 385, 1100, 400)
  tab.pointer_up()
  settle()
  expect turns(tab) == 2 and message(tab) == "Strength 10: Pip will stay on this floe."
}

test "a second finger is ignored, and a touch that's canceled launches nobody" {
  tab = open_game(is_touch: true)
  tab.finger_down(lagoon, 440, 465)
  tab.finger_move(lagoon, 880, 390)
  tab.finger_down(lagoon, 770, 495, finger: 2)
  tab.finger_up(finger: 2)
  expect turns(tab) == 0 and message(tab) == "Strength 10: Mabel will bring the family together."
  tab.cancel_touch()
  expect turns(tab) == 0 and tab.is_disabled("Launch")
}

test "a finger that rests on one penguin doesn't launch the one that a hint picks" {
  tab = open_game(is_touch: true)
  tab.finger_down(lagoon, 770, 495)
  tab.click("Hint")
  tab.finger_up()
  expect turns(tab) == 0 and message(tab) == "Strength 9: Mabel will bring the family together."
}

test "any button that's pressed during a drag stops it from launching" {
  set_time_limit(120s)
  tab = open_game(is_touch: true)
  tab.finger_down(lagoon, 770, 495)
  for button in each("Mabel", "Restart", "Hint", "Sound", "Levels Close", "Help Close").words() {
    tab.click(button)
  }

  tab.finger_move(lagoon, 900, 495)
  tab.finger_up()
  expect turns(tab) == 0
}

test "Undo and Restart each put back the ice and the turns, even during a swim" {
  tab = open_game()
  drag(tab, 440, 355, 440, 100)
  tab.pointer_up()
  wait(1s)
  expect turns(tab) == 2 and not is_mabel_at(tab, 440, 370)
  button = each("Undo", "Restart")
  tab.click(button)
  wait(1s)
  expect turns(tab) == 0 and is_mabel_at(tab, 440, 370)
  expect tab.is_disabled("Undo") == (button == "Undo")
}

test "the preview shows a fall where there's no room to stand, and it costs the extra turn" {
  set_time_limit(120s)
  tab = open_game()
  pick_level(tab, 8)
  game = play_turns(tab, levels[7].plan, pip_against_dot)
  expect turns(tab) == 13
  take_aim(tab, game, aim(2, 221, 3))
  expect message(tab) == "Strength 3: Pip will fall in, which costs an extra turn."
  tab.pointer_up()
  settle()
  expect turns(tab) == 15
}
