import test_tabs { BrowserTab, css }
import ../helpers {
  color_at, drag, follow_hint, is_mabel_at, is_snow_at, keep_editing, lagoon, link_to, make_level,
  message, move_piece, open_game, pick_level, point_at, text, turns,
}
import ../levels/samples { twin }

with test_tabs

const first_slide =
  "Floe 1 at 390, 370. Floe 2 at 750, 320. Mabel on floe 1 at 440, 370. Pip on floe 2 at 770, 400."

fn open_editor(level: Int = 1) -> BrowserTab {
  tab = open_game()
  pick_level(tab, level)
  make_level(tab)
  tab
}

fn is_marked_at(tab: BrowserTab, x: F64, y: F64) -> Bool {
  color = color_at(tab, x, y)
  color.r > color.b + 40 and color.r > color.g + 40
}

test "a floe is dragged with its penguin, trouble is marked and named, and one Undo mends it" {
  set_time_limit(120s)
  tab = open_editor()
  expect tab.name_of(lagoon) == first_slide and tab.is_disabled("Undo")
  expect not is_marked_at(tab, 750, 190)
  drag(tab, 360, 370, 400, 300)
  for x in [500.0, 600.0, 660.0] { point_at(tab, x, 320) }
  tab.pointer_up()
  expect message(tab) == "Floe 1 overlaps floe 2."
  expect is_mabel_at(tab, 740, 320)
    and is_marked_at(tab, 750, 190)
    and not is_snow_at(tab, 390, 370)
  tab.click("Undo")
  expect tab.name_of(lagoon) == first_slide and tab.is_disabled("Undo")
  expect not message(tab).contains("overlaps") and not is_marked_at(tab, 750, 190)

  move_piece(tab, 440, 360, 750, 310)
  expect message(tab) == "The family is already together."
  tab.click("Undo")
  for piece in ["Floe 1", "Floe 2", "Mabel", "Pip"] {
    tab.type("Piece", piece)
    expect tab.is_disabled("Remove")
  }
}

test "each kind of trouble has its sentence, and the chosen piece's comes first" {
  set_time_limit(120s)
  tab = open_editor()
  for (x, y, sentence) in [
    (440.0, 100.0, "Mabel is off the ice."),
    (895.0, 310.0, "Mabel overlaps a ridge. More trouble is marked in red."),
    (760.0, 390.0, "Mabel overlaps Pip. More trouble is marked in red."),
  ] {
    move_piece(tab, 440, 360, x, y)
    expect message(tab) == sentence
    tab.click("Undo")
  }

  move_piece(tab, 360, 370, 60, 370)
  expect message(tab) == "Floe 1 overlaps the slush."
  for button in ["Add", "Rock"] { tab.click(button) }

  // A drag on open water moves the piece that's chosen.
  expect tab.name_of(lagoon).contains("Rock 1 at 560, 320.")
  move_piece(tab, 900, 600, 1100, 600)
  expect message(tab).starts_with("Floe 2 overlaps rock 1.")
}

test "pieces are added up to the limits, and a floe is removed with its penguins" {
  set_time_limit(120s)
  tab = open_editor(level: 12)
  for item in ["Floe", "Floe", "Rock", "Rock"] {
    for button in ["Add", item] { tab.click(button) }
  }

  tab.click("Add")
  for item in ["Floe", "Rock", "Penguin"] { expect tab.is_disabled(item) }
  tab.press("escape")
  move_piece(tab, 1070, 450, 1070, 450)
  tab.click("Remove")
  expect not tab.name_of(lagoon).contains("Mabel") and not tab.name_of(lagoon).contains("Floe 8")
  for button in ["Add", css("[role=menuitem]", text: "Mabel")] { tab.click(button) }
  expect tab.name_of(lagoon).contains("Mabel on floe")
}

test "a press, a drag that comes back and one that's interrupted aren't edits" {
  set_time_limit(120s)
  tab = open_editor()
  move_piece(tab, 360, 370, 362, 371)
  drag(tab, 360, 370, 200, 200)
  point_at(tab, 360, 370)
  tab.pointer_up()
  tab.finger_down(lagoon, 360, 480)
  tab.finger_move(lagoon, 260, 480)
  expect tab.name_of(lagoon).contains("Floe 1 at 290, 370.")
  tab.cancel_touch()
  expect tab.name_of(lagoon) == first_slide and tab.is_disabled("Undo")
}

test "Escape calls a drag off, even if the mouse goes on moving" {
  set_time_limit(120s)
  tab = open_editor()
  drag(tab, 390, 370, 290, 370)
  expect tab.name_of(lagoon).contains("Floe 1 at 290, 370.")
  tab.press("escape")
  point_at(tab, 280, 370)
  tab.pointer_up()
  expect tab.name_of(lagoon) == first_slide and tab.is_disabled("Undo")
}

test "a title stops at 24 characters, and a burst of typing is one step for Undo" {
  set_time_limit(120s)
  tab = open_editor()
  expect tab.value("Title") == "First Slide"
  tab.type("Title", "Zr abcdefghijklmnopqrstuvwxyz")
  expect tab.value("Title") == "Zr abcdefghijklmnopqrstu"
  tab.click("Undo")
  expect tab.value("Title") == "First Slide" and tab.is_disabled("Undo")
  tab.type("Title", "")
  tab.paste("Title", "🐧".repeat(30))
  expect tab.value("Title") == "🐧".repeat(24)
}

test "a reload keeps the draft, and replacing it asks first" {
  set_time_limit(120s)
  tab = open_game()
  tab.click("Levels")
  expect not tab.is_visible("Keep editing")
  tab.click("Make a level")
  move_piece(tab, 360, 370, 210, 370)
  tab.type("Title", "West")
  tab.reload()
  expect text(tab, "#level") == "1. First Slide" and is_mabel_at(tab, 440, 370)
  make_level(tab)
  for button in ["Cancel", "Keep editing"] { tab.click(button) }
  expect tab.value("Title") == "West" and is_mabel_at(tab, 290, 370)
  tab.click("Leave")
  make_level(tab)
  tab.click("Replace")
  expect tab.name_of(lagoon) == first_slide and tab.is_disabled("Undo")
}

test "the copy is of the level's start, and the game is as it was left" {
  set_time_limit(120s)
  tab = open_game()
  pick_level(tab, 7)
  follow_hint(tab)
  for button in ["Restart", "Undo", "Hint"] { tab.click(button) }
  (aimed, kept) = (message(tab), tab.stored(:local, "game"))
  make_level(tab)
  expect tab.value("Title") == "Cold Plunge" and tab.name_of(lagoon).contains("Bruno on floe 3")
  move_piece(tab, 130, 340, 180, 300)
  for key in ["space", "r", "z"] { tab.press(key) }
  tab.click("Leave")
  expect turns(tab) == 1 and message(tab) == aimed and tab.stored(:local, "game") == kept
}

test "a winning turn that's still playing out when the editor opens counts" {
  set_time_limit(120s)
  tab = open_game()
  for button in ["Hint", "Launch"] { tab.click(button) }
  make_level(tab)
  expect tab.stored(:local, "bests") == `{"turns":{"First Slide":1}}`
  tab.click("Leave")
  expect text(tab, "#result") == "1 turn, and nobody got wet. That's par."
}

test "a link closes the editor and leaves the draft, and a made level can be copied too" {
  set_time_limit(120s)
  tab = open_editor(level: 8)
  tab.visit(link_to(twin))
  expect text(tab, "#level") == "Twin"
  keep_editing(tab)
  expect tab.value("Title") == "Slow Boat" and color_at(tab, 900, 340).a > 0
  tab.click("Leave")
  make_level(tab)
  tab.click("Replace")
  expect tab.value("Title") == "Twin" and tab.name_of(lagoon) == first_slide
}

test "two tabs share the one draft, and neither's Undo erases the other's edit" {
  set_time_limit(120s)
  first = open_editor()
  for button in ["Add", "Rock"] { first.click(button) }
  second = open_game()
  keep_editing(second)
  second.type("Piece", "Rock 1")
  second.click("Remove")
  move_piece(second, 360, 370, 210, 370)
  expect first.name_of(lagoon) == second.name_of(lagoon) and first.is_disabled("Undo")
  expect first.name_of(lagoon).contains("Floe 1 at 240, 370.")
}

test "if the draft can't be kept, the editor says so and goes on" {
  set_time_limit(120s)
  tab = open_game()
  tab.set_storage_full(true)
  make_level(tab)
  move_piece(tab, 360, 370, 210, 370)
  expect message(tab).contains("can't keep the draft")
  tab.click("Leave")
  keep_editing(tab)
  expect is_mabel_at(tab, 290, 370)
}
