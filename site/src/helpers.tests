// Steps that the page tests share.
import test_tabs { BrowserTab, TestColor, css, open_blank_tab, wait }
import ./levels/code { code_of }
import ./levels/made { Design }
import ./levels/plan { Plan }
import ./rules/aim { Aim }
import ./rules/forecast { forecast }
import ./rules/game { Game }
import ./rules/geometry { distance, xy }

// In a window of this size a pixel is one unit of the lagoon, whose north shore is 110 pixels down.
pub const north_shore = 110.0

pub const lagoon = css("#lagoon")

pub fn open_game(is_touch: Bool = false, browser: Str = "tab", address: Str = "/") -> BrowserTab {
  tab = open_blank_tab(browser: browser)
  tab.resize(1200, 900)
  tab.set_frame_rate(5)
  if is_touch { tab.add_touch_screen() }
  tab.visit(address)
  tab
}

pub fn point_at(tab: BrowserTab, x: F64, y: F64) { tab.point_at(lagoon, x, y + north_shore) }

// Drags between two points of the lagoon, and doesn't let go.
pub fn drag(tab: BrowserTab, from_x: F64, from_y: F64, to_x: F64, to_y: F64) {
  point_at(tab, from_x, from_y)
  tab.pointer_down()
  point_at(tab, to_x, to_y)
}

// Waits long enough for a turn to play out.
pub fn settle() { wait(5s) }

// Plays a whole turn by dragging.
pub fn slide(tab: BrowserTab, from_x: F64, from_y: F64, to_x: F64, to_y: F64) {
  drag(tab, from_x, from_y, to_x, to_y)
  tab.pointer_up()
  settle()
}

// Takes an exact aim by dragging, and doesn't let go. `game` is what the page shows.
pub fn take_aim(tab: BrowserTab, game: Game, aim: Aim) {
  from = game.point_of(aim.penguin)
  chest = from - xy(0, 16)
  var to = from
  while distance(chest, to) < 39.0 + 22.0 * F64(aim.strength) { to += aim.direction() }
  drag(tab, chest.x, chest.y, to.x, to.y)
}

// Makes that launch, and doesn't wait for it. `game` becomes what the page should show once the
// turn is over.
pub fn launch(tab: BrowserTab, edit game: Game, aim: Aim) {
  take_aim(tab, game, aim)
  tab.pointer_up()
  game = (forecast(game, aim) else panic("the game is won")).after
}

// Plays whole turns from the start of a layout that's on the screen, and returns how they end.
pub fn play_turns(tab: BrowserTab, plan: Plan, launches: [Aim]) -> Game {
  var game = plan.start()
  for aim in launches {
    launch(tab, edit game, aim)
    settle()
  }

  game
}

pub fn follow_hint(tab: BrowserTab) {
  tab.click("Hint")
  tab.click("Launch")
  settle()
}

pub fn pick_level(tab: BrowserTab, number: Int) {
  tab.click("Levels")
  tab.click(css("#level-{number}"))
}

pub fn text(tab: BrowserTab, selector: Str) -> Text { tab.texts(css(selector)).join(" | ") }

pub fn message(tab: BrowserTab) -> Text { text(tab, "#message") }

pub fn turns(tab: BrowserTab) -> Int {
  text(tab, "#turns").to_int() else panic("no turns are shown")
}

// What the next frame draws at a point of the lagoon.
pub fn color_at(tab: BrowserTab, x: F64, y: F64) -> TestColor {
  wait(200ms)
  tab.color_at(lagoon, x, y + north_shore)
}

pub fn is_snow_at(tab: BrowserTab, x: F64, y: F64) -> Bool {
  color = color_at(tab, x, y)
  color.a == 255 and color.r > 190 and color.g > 200 and color.b > 200
}

// Whether Mabel is drawn standing at a point, going by her red scarf.
pub fn is_mabel_at(tab: BrowserTab, x: F64, y: F64) -> Bool {
  color_at(tab, x, y - 20.0) == TestColor { r: 240, g: 72, b: 94, a: 255 }
}

pub fn link_to(design: Design) -> Text { "/#level={code_of(design)}" }

// What each of My levels says of itself. This opens Levels, and closes it again.
pub fn listed(tab: BrowserTab) -> List<Text> {
  tab.click("Levels")
  tiles = tab.texts(css("#my-levels .tile"))
  tab.click("Close")
  tiles
}

pub fn pick_made(tab: BrowserTab, title: Str) {
  tab.click("Levels")
  tab.click(css("#my-levels strong", text: title))
}

// Returns whether Levels was open already, as it is after Save.
fn open_levels(tab: BrowserTab) -> Bool {
  was_open = tab.is_visible(css("#my-levels"))
  if not was_open { tab.click("Levels") }
  was_open
}

// Copies the link of one of My levels, and returns it as an address that a tab can visit. `place`
// counts from 1. This leaves Levels open or closed, as it was.
pub fn copied_link(tab: BrowserTab, place: Int = 1) -> Text {
  was_open = open_levels(tab)
  tab.click(css(".made:nth-child({place}) button", text: "Copy link"))
  if not was_open { tab.click("Close") }
  link = tab.copied() else panic("nothing was copied")
  expect link.size < 2000
  "/#{link.cut('#').1 else panic("it has no level")}"
}

// `place` counts from 1. This opens Levels, and closes it again.
pub fn rename_made(tab: BrowserTab, place: Int, title: Str) {
  for button in ["Levels", css("#rename-{place}")] { tab.click(button) }
  tab.type("Title", title)
  for button in [css("form button", text: "Rename"), "Close"] { tab.click(button) }
}

// This leaves Levels open.
pub fn delete_made(tab: BrowserTab, title: Str, answer: Str = "Delete") {
  _ = open_levels(tab)
  tab.click(css(".made[aria-label='{title}'] [aria-label=Delete]"))
  expect tab.is_visible("Delete “{title}”?")
  tab.click(css(".confirm button", text: answer))
}

pub fn make_level(tab: BrowserTab) {
  for button in ["Levels", "Make a level"] { tab.click(button) }
}

pub fn keep_editing(tab: BrowserTab) {
  for button in ["Levels", "Keep editing"] { tab.click(button) }
}

// Goes from the editor to a trial of its layout, wins that, and comes back.
pub fn win_trial(tab: BrowserTab, plan: Plan, launches: [Aim]) {
  tab.click("Try it")
  _ = play_turns(tab, plan, launches)
  tab.click("Back to editor")
}

// Drags a piece in the editor.
pub fn move_piece(tab: BrowserTab, from_x: F64, from_y: F64, to_x: F64, to_y: F64) {
  drag(tab, from_x, from_y, to_x, to_y)
  tab.pointer_up()
}

// The page takes a second tap in the same place at once for a double tap, and ignores it if
// another button has come to be there.
pub fn tap(tab: BrowserTab, target: Str) {
  tab.tap(target)
  wait(600ms)
}

fn tab_to(tab: BrowserTab, target: Str) {
  for _ in 0..30 {
    if tab.is_focused(target) { return }
    tab.press("tab")
  }

  panic("Tab never reaches it")
}

pub fn press_button(tab: BrowserTab, target: Str) {
  tab_to(tab, target)
  tab.press("enter")
}
