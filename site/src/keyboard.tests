import test_tabs { BrowserTab, wait }

import ./helpers { canvas, draw, is_clear, open_car, send }

with test_tabs

fn hold_for(tab: BrowserTab, key: Str, time: Duration) {
  tab.key_down(key)
  wait(time)
  tab.key_up(key)
}

// The finger starts at (160, 110), and goes 50 pixels in 400 ms.
test "the arrow keys draw only while Space is held, and stop if the focus leaves" {
  tab = open_car()
  tab.focus(canvas())
  hold_for(tab, "up", 400ms)
  tab.key_down("space")
  hold_for(tab, "left", 400ms)
  tab.focus("Palm")
  tab.focus(canvas())
  hold_for(tab, "left", 400ms)
  wait(200ms)
  expect is_clear(tab, 135.0, 58.0)
  expect not is_clear(tab, 160.0, 80.0) and not is_clear(tab, 75.0, 58.0)
}

test "the keyboard's finger stops at the picture's edge, and goes on drawing along it" {
  tab = open_car()
  tab.focus(canvas())
  tab.key_down("space")
  hold_for(tab, "up", 1s)
  hold_for(tab, "left", 400ms)
  tab.key_up("space")
  [points] = send(tab) else panic("there should be one stroke")
  expect points.all(((_, y)) => y >= 100.0) and points.any(((x, y)) => x < 120.0 and y == 100.0)
}

test "Enter breathes on just the spot under the keyboard's finger, as a right click does" {
  tab = open_car()
  draw(tab, [(140.0, 58.0), (180.0, 58.0)])
  draw(tab, [(540.0, 45.0), (600.0, 45.0)])
  expect is_clear(tab, 160.0, 58.0)
  tab.press_in(canvas(), "enter")
  wait(2s)
  expect not is_clear(tab, 160.0, 58.0) and is_clear(tab, 570.0, 45.0)
}
