import codec
import test_tabs { BoundingBox, BrowserTab, TestColor, css, wait }
import ./attempt { replay }
import ./levels/level { aim }
import ./helpers {
  drag, follow_hint, lagoon, north_shore, open_game, pick_level, play_turns, settle, text,
}
import ./picture/camera { Camera }
import ./picture/figure { scarf_color }
import ./rules/family { Member }
import ./rules/game { Game }
import ./rules/geometry { Vector, xy }

with test_tabs

test "a win dismisses Hint's question, and Enter goes on to the next level" {
  tab = open_game()
  drag(tab, 440, 355, 500, 370)
  tab.pointer_up()
  tab.click("Hint")
  expect tab.is_visible("Start over for a hint?")
  settle()
  expect not tab.is_visible("Start over for a hint?")
  expect text(tab, "#result") == "2 turns, counting 1 swim. It can be done in 1."
  tab.press("enter")
  expect text(tab, "#level") == "2. Safe Flippers"
}

test "whichever dialog a win comes behind, and however it closes, the main button gets the focus" {
  set_time_limit(120s)
  opener = each("Levels", "Help", "Hint")
  closer = each("button", "escape", "outside", "enter", "space")
  tab = open_game()
  drag(tab, 440, 355, 500, 370)
  tab.pointer_up()
  tab.click(opener)
  settle()
  expect tab.is_visible(css("dialog")) == (opener != "Hint")
  if opener != "Hint" {
    match closer {
      "button" => tab.click("Close")
      "escape" => tab.press("escape")
      "outside" => {
        tab.point_at(css("dialog"), -20, 20)
        tab.pointer_down()
        tab.pointer_up()
      }
      // A key that's still held mustn't press the button as well.
      else => {
        tab.focus("Close")
        tab.key_down(closer)
        wait(600ms)
        tab.key_repeat(closer)
        tab.key_up(closer)
      }
    }
  }

  expect not tab.is_visible(css("dialog")) and tab.is_focused("Next level")
  expect text(tab, "#result") == "2 turns, counting 1 swim. It can be done in 1."
}

test "after the last level is won behind a dialog, See your stars gets the focus" {
  set_time_limit(120s)
  tab = open_game()
  tab.resize(568, 320)
  pick_level(tab, 12)
  for _ in 0..4 { follow_hint(tab) }
  for button in ["Hint", "Launch", "Help"] { tab.click(button) }
  settle()
  tab.click("Close")
  expect tab.is_focused("See your stars")
}

test "a dialog that's opened after the win gives the focus back to its own button" {
  tab = open_game()
  follow_hint(tab)
  for button in ["Help", "Close"] { tab.click(button) }
  expect tab.is_focused("Help")
}

// How far a cheering penguin reaches from where it stands, in the lagoon's units: to each side, up
// and down. Its scarf is `scarf` above that.
data Figure { side: F64, up: F64, down: F64, scarf: F64 }

table figure_of(member: Member) -> Figure {
  :bruno          => Figure { side: 42.5, up: 67.2, down: 16, scarf: 22.5 }
  :mabel or :otto => Figure { side: 36.8, up: 60, down: 16, scarf: 19.5 }
  :pip or :dot    => Figure { side: 30, up: 56.3, down: 16, scarf: 16 }
}

fn is_scarf_at(tab: BrowserTab, member: Member, pixel: Vector) -> Bool {
  scarf = codec.from_hex(scarf_color(member)[1..]) else panic("not a color")
  seen = tab.color_at(lagoon, pixel.x, pixel.y)
  (seen.r - scarf[0]).abs() + (seen.g - scarf[1]).abs() + (seen.b - scarf[2]).abs() < 40
}

// Finds the family on the canvas by a scarf, in case the picture has moved.
fn family_on_screen(tab: BrowserTab, game: Game, camera: Camera) -> List<BoundingBox> {
  boxes = List.filled_by(game.penguins.size, i => {
    Figure { side, up, down, .. } = figure_of(game.penguins[i].member)
    corner = camera.pixel_of(game.point_of(i)) - xy(side, up) * camera.scale
    size = xy(2.0 * side, up + down) * camera.scale
    BoundingBox { x: corner.x, y: corner.y, width: size.x, height: size.y }
  })

  // Sideways, it can only have moved to get the family into the window.
  var across = 0.0
  for box in boxes {
    across = across.clamp(-box.x, camera.size.x - box.x - box.width)
  }

  // Nobody hides the penguin that's in front. With the clock stopped, it's held partway up a hop.
  front = List.filled_by(boxes.size, i => i).max_by(i => game.point_of(i).dot(camera.down())) else 0
  member = game.penguins[front].member
  hop = 14.0 * (6.85 * F64(front)).sin().abs()
  scarf =
    camera.pixel_of(game.point_of(front)) - xy(0, figure_of(member).scarf + hop) * camera.scale
  for step in 0..400 {
    shift = xy(across, F64(if step % 2 == 0 { step / 2 } else { -step / 2 }))
    if is_inside(scarf + shift, camera) and is_scarf_at(tab, member, scarf + shift) {
      return boxes.map(box => BoundingBox { ..box, x: box.x + shift.x, y: box.y + shift.y })
    }
  }

  []
}

fn is_inside(pixel: Vector, camera: Camera) -> Bool {
  0.0 <= pixel.x <= camera.size.x and 0.0 <= pixel.y <= camera.size.y
}

fn expect_clear_view(tab: BrowserTab, game: Game, width: Int, height: Int) {
  // The penguins then hold still, and their scarves are sharp enough to find.
  tab.set_reduced_motion(true)
  camera = Camera(width, height)
  tab.resize(width, height, pixel_ratio: if camera.scale < 0.6 { 2.0 } else { 1.0 })
  wait(400ms)
  family = family_on_screen(tab, game, camera)
  card = tab.bounding_box(css(".result"))
  top_bar = tab.bounding_box(css(".top-bar"))
  expect family.size == game.penguins.size and not card.overlaps(top_bar)
  for penguin in family {
    expect not penguin.overlaps(card)
    expect top_bar.y + top_bar.height <= penguin.y and penguin.y + penguin.height <= camera.size.y
  }

  for box in tab.bounding_boxes(css(".result, .result *")) {
    expect is_inside(xy(box.x, box.y), camera)
      and is_inside(xy(box.x + box.width, box.y + box.height), camera)
  }

  expect tab.bounding_boxes(css(".result button")).all(button => button.height >= 44.0)
  expect not tab.overflows_horizontally(css(".result"))
}

fn win_by_hints(tab: BrowserTab, index: Int) -> Game {
  pick_level(tab, index + 1)
  for _ in levels[index].route { follow_hint(tab) }
  (replay(:numbered(index), levels[index].route) else panic("the route is refused")).attempt.ending
}

test "on a small phone, the whole family can be seen after each level's hints" {
  set_time_limit(120s)
  index = each(0..levels.size)
  phones = [(844, 390), (568, 320), (320, 568)]
  tab = open_game(is_touch: true)
  tab.resize(phones[index % 3].0, phones[index % 3].1)
  game = win_by_hints(tab, index)
  for i in index..index + 3 {
    expect_clear_view(tab, game, phones[i % 3].0, phones[i % 3].1)
  }
}

test "the whole family can still be seen when the phone is turned after a win" {
  set_time_limit(120s)
  tab = open_game(is_touch: true)
  tab.resize(390, 664)
  game = win_by_hints(tab, 0)
  expect_clear_view(tab, game, 390, 664)
  expect_clear_view(tab, game, 664, 390)
}

// These are on both sides of each breakpoint, and some are just the shape of the lagoon.
const windows: List<(Int, Int)> = [
  (320, 568), (568, 320), (340, 900), (390, 741), (568, 568), (569, 568), (720, 721), (721, 1500),
  (680, 500), (901, 501), (1050, 740), (1050, 741), (1200, 830), (1920, 1080),
]

test "the whole family can be seen in any window, even against the shore or spread over a large floe" {
  set_time_limit(300s)
  (index, launches) = each(
    // Against the north shore, and then the west.
    (5, [aim(0, 24, 5), aim(2, 313, 10), aim(2, 247, 2), aim(1, 311, 3), aim(1, 301, 9)][..]),
    (
      1,
      [
        aim(1, 291, 9), aim(1, 260, 3), aim(0, 36, 6), aim(0, 45, 6), aim(0, 98, 2), aim(2, 282, 5),
        aim(2, 269, 9),
      ][..],
    ),
    // Spread from north to south, and then from east to west.
    (
      2,
      [
        aim(0, 94, 1), aim(2, 230, 6), aim(2, 178, 5), aim(0, 53, 8), aim(3, 73, 10),
        aim(3, 117, 5), aim(1, 85, 4),
      ][..],
    ),
    (
      2,
      [
        aim(1, 167, 10), aim(3, 60, 7), aim(0, 176, 2), aim(1, 215, 5), aim(3, 110, 5),
        aim(0, 174, 6),
      ][..],
    ),
  )
  tab = open_game(is_touch: true)
  pick_level(tab, index + 1)
  game = play_turns(tab, levels[index].plan, launches)
  for (width, height) in windows { expect_clear_view(tab, game, width, height) }
}

test "in any window, the card and the top bar leave room for a family on the largest floe" {
  set_time_limit(300s)
  tab = open_game(is_touch: true)
  tab.resize(568, 320)
  _ = win_by_hints(tab, 11)
  radius = levels.flat_map(it => it.plan.lagoon().floes).map(floe => floe.radius).max()
    else panic("no ice")
  tallest_family = 2.0 * radius + figure_of(:bruno).up + figure_of(:bruno).down

  // This covers the gap to the family, and a longer sentence's extra line.
  spare = 6.0 + 24.0
  for (width, height) in windows {
    tab.resize(width, height)
    top_bar = tab.bounding_box(css(".top-bar"))
    shared_room = tab.bounding_box(css("#card-room"))
    expect top_bar.y + top_bar.height <= shared_room.y
    room = shared_room.height - tab.bounding_box(css(".result")).height
    expect room - spare >= tallest_family * Camera(width, height).scale
  }
}

test "Bruno's cheering takes up just the space that these tests allow for" {
  set_time_limit(120s)
  tab = open_game()
  bruno = win_by_hints(tab, 3).point_of(0)
  Figure { side, up, .. } = figure_of(:bruno)
  tab.set_frame_rate(7)
  var is_near_side = false, is_near_top = false
  for _ in 0..12 {
    wait(140ms)
    expect not is_coat_at(tab, bruno - xy(0, up + 1.0))
    is_near_top = is_near_top or is_coat_at(tab, bruno - xy(0, up - 4.0))
    for height in 20..45 by 4 {
      expect not is_coat_at(tab, bruno - xy(side + 1.0, F64(height)))
      is_near_side = is_near_side or is_coat_at(tab, bruno - xy(side - 4.0, F64(height)))
    }
  }

  expect is_near_side and is_near_top
}

fn is_coat_at(tab: BrowserTab, point: Vector) -> Bool {
  tab.color_at(lagoon, point.x, point.y + north_shore) == TestColor { r: 27, g: 39, b: 64, a: 255 }
}
