// Steps and questions that the page tests share.
import test_tabs { BrowserTab, css, open_blank_tab, wait }

pub fn canvas() -> Text { css("canvas") }

// The low frame rate makes the tests quicker.
pub fn open_car(address: Str = "/") -> BrowserTab {
  tab = open_blank_tab()
  tab.resize(640, 560)
  tab.set_frame_rate(10)
  tab.visit(address)
  fit_window(tab)
  tab
}

// Makes the canvas 640 by 440, however tall the dashboard is. A pixel is then one cell, and always
// has the same lights behind it.
pub fn fit_window(tab: BrowserTab, pixel_ratio: F64 = 1.0) {
  tab.resize(640, 560)
  dashboard_height = 560 - tab.bounding_box(canvas()).height.round().to_int_clamped()
  tab.resize(640, 440 + dashboard_height, pixel_ratio: pixel_ratio)
  wait(300ms)
}

pub fn draw(tab: BrowserTab, points: [(F64, F64)]) {
  for i, (x, y) in points {
    tab.point_at(canvas(), x, y)
    if i == 0 { tab.pointer_down() }
  }

  tab.pointer_up()
  wait(200ms)
}

// From 0 for black to 255 for white.
pub fn brightness(tab: BrowserTab, x: F64, y: F64) -> Int {
  color = tab.color_at(canvas(), x, y)
  (color.r + color.g + color.b) / 3
}

// Whether the dark of the night shows at a point. It's only right where no light is behind it.
pub fn is_clear(tab: BrowserTab, x: F64, y: F64) -> Bool { brightness(tab, x, y) < 60 }
