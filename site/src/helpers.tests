// Steps and questions that the page tests share.
import test_tabs { BrowserTab, css, open_blank_tab, wait }

import ./message

// What `link` gives after `draw_bar`, and after `draw_cross`.
pub const bar_link = "AAACRJFWBdFW"
pub const cross_link = "AAAERJFWBdFWRTE4BTF-"

// This message has two upright lines, at x = 270 and x = 370.
pub const message_address = "/#AAAERzmIBzpQSMmICMpQ"

pub fn canvas() -> Text { css("canvas") }

// The low frame rate makes the tests quicker.
pub fn open_car(address: Str = "/") -> BrowserTab {
  tab = open_blank_tab()
  tab.resize(640, 560)
  tab.set_frame_rate(10)
  tab.visit(address)
  fit_window(tab)
  tab
}

// It reloads, since the doodles' usual places depend on the picture's size as the page opens.
pub fn open_with_heart(width: Int = 640, height: Int = 440) -> BrowserTab {
  tab = open_car()
  resize_picture(tab, width, height)
  tab.reload()
  wait(3s)
  tab
}

// Makes the canvas 640 by 440, however tall the dashboard is. A pixel is then one cell, and always
// has the same lights behind it.
pub fn fit_window(tab: BrowserTab, pixel_ratio: F64 = 1.0) {
  resize_picture(tab, 640, 440, pixel_ratio: pixel_ratio)
}

pub fn resize_picture(tab: BrowserTab, width: Int, height: Int, pixel_ratio: F64 = 1.0) {
  tab.resize(width, 560)
  dashboard_height = 560 - tab.bounding_box(canvas()).height.round().to_int_clamped()
  tab.resize(width, height + dashboard_height, pixel_ratio: pixel_ratio)
  wait(300ms)
}

pub fn draw(tab: BrowserTab, points: [(F64, F64)]) {
  for i, (x, y) in points {
    tab.point_at(canvas(), x, y)
    if i == 0 { tab.pointer_down() }
  }

  tab.pointer_up()
  wait(200ms)
}

// Only the night sky is behind it, so `is_clear` is right all along it.
pub fn draw_bar(tab: BrowserTab) { draw(tab, [(100.0, 50.0), (180.0, 50.0)]) }

pub fn draw_cross(tab: BrowserTab) {
  draw_bar(tab)
  draw(tab, [(140.0, 20.0), (140.0, 90.0)])
}

pub fn right_click(tab: BrowserTab, x: F64, y: F64) {
  tab.point_at(canvas(), x, y)
  tab.right_click(canvas())
}

// These two wait until the breath is spent.
pub fn breathe(tab: BrowserTab) {
  tab.click("Breathe")
  wait(2s)
}

pub fn breathe_on(tab: BrowserTab, x: F64, y: F64) {
  right_click(tab, x, y)
  wait(2s)
}

// Presses Send, and returns the points of each stroke in the link. They're in cells of the glass,
// so in a picture of 640 by 440, each y is 100 more than its pixel's.
pub fn send(tab: BrowserTab) -> List<List<(F64, F64)>> {
  strokes = message.decode(link(tab)) else panic("the link can't be read")
  strokes.map(stroke => stroke.points.map(point => (point.x, point.y)))
}

// Presses Send, and returns what follows the link's `#`.
pub fn link(tab: BrowserTab) -> Text {
  tab.click("Send as a secret")
  copied = tab.copied() else panic("nothing was copied")
  copied.cut('#').1 else panic("it isn't a link")
}

// From 0 for black to 255 for white.
pub fn brightness(tab: BrowserTab, x: F64, y: F64) -> Int {
  color = tab.color_at(canvas(), x, y)
  (color.r + color.g + color.b) / 3
}

// Whether the dark of the night shows at a point. It's only right where no light is behind it.
pub fn is_clear(tab: BrowserTab, x: F64, y: F64) -> Bool { brightness(tab, x, y) < 60 }

// How much darker a point is than the glass this far to either side of it. It takes the mean of
// the two sides, since the lights behind can make one brighter.
pub fn shade_at(tab: BrowserTab, x: F64, y: F64, across: F64 = 20.0, down: F64 = 0.0) -> Int {
  beside = brightness(tab, x - across, y - down) + brightness(tab, x + across, y + down)
  beside / 2 - brightness(tab, x, y)
}

// These points are on the first half of the heart, and just above it.
pub fn shows_heart(tab: BrowserTab) -> Bool {
  brightness(tab, 296.0, 123.0) < brightness(tab, 296.0, 105.0) - 30
}
