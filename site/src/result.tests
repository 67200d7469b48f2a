import codec
import test_tabs { BoundingBox, BrowserTab, css, wait }
import ./attempt { replay }
import ./helpers { drag, follow_hint, lagoon, open_game, pick_level, settle, text }
import ./picture/camera { Camera }
import ./picture/figure { scarf_color }
import ./rules/family { Member }
import ./rules/game { Game }
import ./rules/geometry { Vector, xy }

with test_tabs

test "a win dismisses Hint's question, and Enter goes on to the next level" {
  tab = open_game()
  drag(tab, 440, 355, 500, 370)
  tab.pointer_up()
  tab.click("Hint")
  expect tab.is_visible("Start over for a hint?")
  settle()
  expect not tab.is_visible("Start over for a hint?")
  expect text(tab, "#result") == "2 turns, counting 1 swim. It can be done in 1."
  tab.press("enter")
  expect text(tab, "#level") == "2. Safe Flippers"
}

test "whichever dialog a win comes behind, and however it closes, the main button gets the focus" {
  set_time_limit(120s)
  opener = each("Levels", "Help", "Hint")
  closer = each("button", "escape", "outside", "enter", "space")
  tab = open_game()
  drag(tab, 440, 355, 500, 370)
  tab.pointer_up()
  tab.click(opener)
  settle()
  expect tab.is_visible(css("dialog")) == (opener != "Hint")
  if opener != "Hint" {
    match closer {
      "button" => tab.click("Close")
      "escape" => tab.press("escape")
      "outside" => {
        tab.point_at(css("dialog"), -20, 20)
        tab.pointer_down()
        tab.pointer_up()
      }
      // A key that's still held mustn't press the button as well.
      else => {
        tab.focus("Close")
        tab.key_down(closer)
        wait(600ms)
        tab.key_repeat(closer)
        tab.key_up(closer)
      }
    }
  }

  expect not tab.is_visible(css("dialog")) and tab.is_focused("Next level")
  expect text(tab, "#result") == "2 turns, counting 1 swim. It can be done in 1."
}

test "on the last level, that button is See your stars" {
  set_time_limit(120s)
  tab = open_game()
  pick_level(tab, 12)
  for _ in 0..4 { follow_hint(tab) }
  for button in ["Hint", "Launch", "Help"] { tab.click(button) }
  settle()
  tab.click("Close")
  expect tab.is_focused("See your stars")
}

test "a dialog that's opened after the win gives the focus back to its own button" {
  tab = open_game()
  follow_hint(tab)
  for button in ["Help", "Close"] { tab.click(button) }
  expect tab.is_focused("Help")
}

// How far a cheering penguin reaches from where it stands, in the lagoon's units: to each side, up
// and down. Its scarf is `scarf` above that.
data Figure { side: F64, up: F64, down: F64, scarf: F64 }

table figure_of(member: Member) -> Figure {
  :bruno          => Figure { side: 42.5, up: 67.2, down: 16, scarf: 22.5 }
  :mabel or :otto => Figure { side: 36.8, up: 60, down: 16, scarf: 19.5 }
  :pip or :dot    => Figure { side: 30, up: 56.3, down: 16, scarf: 16 }
}

fn is_scarf_at(tab: BrowserTab, member: Member, pixel: Vector) -> Bool {
  scarf = codec.from_hex(scarf_color(member)[1..]) else panic("not a color")
  seen = tab.color_at(lagoon, pixel.x, pixel.y)
  (seen.r - scarf[0]).abs() + (seen.g - scarf[1]).abs() + (seen.b - scarf[2]).abs() < 40
}

// Finds the family on the canvas by the first penguin's scarf, in case the picture has moved.
fn family_on_screen(tab: BrowserTab, game: Game, camera: Camera) -> List<BoundingBox> {
  boxes = List.filled_by(game.penguins.size, i => {
    Figure { side, up, down, .. } = figure_of(game.penguins[i].member)
    corner = camera.pixel_of(game.point_of(i)) - xy(side, up) * camera.scale
    size = xy(2.0 * side, up + down) * camera.scale
    BoundingBox { x: corner.x, y: corner.y, width: size.x, height: size.y }
  })

  // Sideways, it can only have moved to get the family into the window.
  var across = 0.0
  for box in boxes {
    across = across.clamp(-box.x, camera.size.x - box.x - box.width)
  }

  member = game.penguins[0].member
  scarf = camera.pixel_of(game.point_of(0)) - xy(0, figure_of(member).scarf) * camera.scale
  for step in 0..400 {
    shift = xy(across, F64(if step % 2 == 0 { step / 2 } else { -step / 2 }))
    if is_inside(scarf + shift, camera) and is_scarf_at(tab, member, scarf + shift) {
      return boxes.map(box => BoundingBox { ..box, x: box.x + shift.x, y: box.y + shift.y })
    }
  }

  []
}

fn is_inside(pixel: Vector, camera: Camera) -> Bool {
  0.0 <= pixel.x <= camera.size.x and 0.0 <= pixel.y <= camera.size.y
}

fn expect_clear_view(tab: BrowserTab, game: Game, width: Int, height: Int) {
  // The penguins then hold still, and their scarves are sharp enough to find.
  tab.set_reduced_motion(true)
  tab.resize(width, height, pixel_ratio: 2)
  wait(400ms)
  camera = Camera(width, height)
  family = family_on_screen(tab, game, camera)
  card = tab.bounding_box(css(".result"))
  top_bar = tab.bounding_box(css(".top-bar"))
  expect family.size == game.penguins.size and not card.overlaps(top_bar)
  for penguin in family {
    expect not penguin.overlaps(card)
    expect top_bar.y + top_bar.height <= penguin.y and penguin.y + penguin.height <= camera.size.y
  }

  for box in tab.bounding_boxes(css(".result, .result *")) {
    expect is_inside(xy(box.x, box.y), camera)
      and is_inside(xy(box.x + box.width, box.y + box.height), camera)
  }

  expect tab.bounding_boxes(css(".result button")).all(button => button.height >= 44.0)
  expect not tab.overflows_horizontally(css(".result"))
}

fn win_by_hints(tab: BrowserTab, index: Int) -> Game {
  pick_level(tab, index + 1)
  for _ in levels[index].route { follow_hint(tab) }
  (replay(index, levels[index].route) else panic("the route is refused")).attempt.ending
}

test "on a small phone, the whole family can be seen after each level's hints" {
  set_time_limit(120s)
  index = each(0..levels.size)
  windows = [(844, 390), (568, 320), (320, 568)]
  tab = open_game(is_touch: true)
  tab.resize(windows[index % 3].0, windows[index % 3].1)
  game = win_by_hints(tab, index)
  for i in index..index + 3 {
    expect_clear_view(tab, game, windows[i % 3].0, windows[i % 3].1)
  }
}

test "and after the phone is turned" {
  tab = open_game(is_touch: true)
  tab.resize(390, 664)
  game = win_by_hints(tab, 0)
  expect_clear_view(tab, game, 390, 664)
  expect_clear_view(tab, game, 664, 390)
}
