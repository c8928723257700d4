import test_tabs { wait }

import ./helpers { brightness, canvas, draw, draw_bar, fit_window, is_clear, open_car }

with test_tabs

test "a drawing survives turning the screen on its side and back" {
  tab = open_car()
  draw_bar(tab)
  tab.resize(360, 700)
  wait(300ms)
  fit_window(tab, pixel_ratio: 2.0)
  expect is_clear(tab, 140.0, 50.0) and not is_clear(tab, 140.0, 36.0)
}

test "a drip runs from the point of a V, and clears a track below it" {
  tab = open_car()
  draw(tab, [(160.0, 20.0), (200.0, 70.0), (210.0, 55.0)])
  below = List.filled_by(12, i => 188.0 + 2.0 * F64(i))
  expect not below.any(x => is_clear(tab, x, 98.0))
  wait(3s)
  expect below.any(x => is_clear(tab, x, 98.0))
}

test "a bead appears below a fingertip when it lifts, and not above it" {
  tab = open_car()
  tab.point_at(canvas(), 200.0, 50.0)
  tab.pointer_down()
  wait(200ms)
  held = List.filled_by(30, i => 35.0 + F64(i)).map(y => (y, brightness(tab, 200.0, y)))
  tab.pointer_up()
  wait(200ms)
  changed = held.filter(((y, before)) => (brightness(tab, 200.0, y) - before).abs() > 20)
  expect changed.size >= 2 and changed.all(((y, _)) => 55.0 <= y <= 61.0)
}

test "rain shows through cleared glass, until the wipers take it away" {
  tab = open_car()
  tab.click("Palm")
  draw(tab, [(310.0, 80.0), (390.0, 80.0)])
  wait(4s)
  places = List.filled_by(120, i => (310.0 + 2.0 * F64(i % 40), 72.0 + 8.0 * F64(i / 40)))
  rainy = places.map(((x, y)) => (x, y, brightness(tab, x, y)))
  tab.click("Fast")
  wait(1200ms)
  expect rainy.any(((x, y, before)) => brightness(tab, x, y) < before - 20)
}

test "the traffic light glows red through the fog, and later green" {
  tab = open_car()
  tab.click("Clean the glass")
  top = tab.color_at(canvas(), 429.0, 149.0)
  expect top.r > top.g + 60

  // The wait is quicker in a small window.
  tab.resize(240, 240)
  wait(12s)
  fit_window(tab)
  bottom = tab.color_at(canvas(), 429.0, 216.0)
  expect bottom.g > bottom.r + 60
}
