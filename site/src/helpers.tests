// Steps that the page tests share.
import test_tabs { BrowserTab, TestColor, css, open_blank_tab, wait }

// In a window of this size a pixel is one unit of the lagoon, whose north shore is 110 pixels down.
const north_shore = 110.0

pub fn open_game() -> BrowserTab {
  tab = open_blank_tab()
  tab.resize(1200, 900)
  tab.set_frame_rate(5)
  tab.visit("/")
  tab
}

// What the next frame draws at a point of the lagoon.
pub fn color_at(tab: BrowserTab, x: F64, y: F64) -> TestColor {
  wait(200ms)
  tab.color_at(css("#lagoon"), x, y + north_shore)
}

pub fn is_snow_at(tab: BrowserTab, x: F64, y: F64) -> Bool {
  color = color_at(tab, x, y)
  color.a == 255 and color.r > 190 and color.g > 200 and color.b > 200
}

// Whether Mabel is drawn standing at a point, going by her red scarf.
pub fn is_mabel_at(tab: BrowserTab, x: F64, y: F64) -> Bool {
  color_at(tab, x, y - 20.0) == TestColor { r: 240, g: 72, b: 94, a: 255 }
}
