import test_tabs { open_blank_tab, wait }

import ./helpers { canvas, draw, draw_bar, is_clear, open_car, open_with_heart }

with test_tabs

test "Undo brings back a drawing, even one that was cleaned in mid stroke" {
  tab = open_car()
  tab.point_at(canvas(), 100.0, 50.0)
  tab.pointer_down()
  tab.point_at(canvas(), 140.0, 50.0)
  tab.press("c")
  tab.point_at(canvas(), 200.0, 50.0)
  tab.pointer_up()
  wait(200ms)
  expect not is_clear(tab, 130.0, 50.0) and not is_clear(tab, 180.0, 50.0)
  tab.click("Undo")
  wait(200ms)
  expect is_clear(tab, 130.0, 50.0) and not is_clear(tab, 180.0, 50.0)
}

test "what was drawn between Clean and Undo can be brought back too" {
  tab = open_car()
  draw_bar(tab)
  tab.press("c")
  draw(tab, [(100.0, 90.0), (180.0, 90.0)])
  for is_first_back in [true, false, true] {
    tab.click("Undo")
    wait(600ms)
    expect [50.0, 90.0].map(y => is_clear(tab, 140.0, y)) == [is_first_back, not is_first_back]
  }
}

test "a double click on Clean offers one Undo, which brings back the drawing" {
  tab = open_car()
  draw_bar(tab)
  tab.double_click("Clean the glass")
  expect tab.count("Undo") == 1
  tab.click("Undo")
  wait(200ms)
  expect is_clear(tab, 140.0, 50.0) and tab.count("Undo") == 0
}

test "Undo is offered for glass that has nothing on it yet but the hidden doodles" {
  tab = open_blank_tab()
  tab.visit("/")
  wait(100ms)
  tab.press("c")
  expect tab.count("Undo") == 1
}

test "Undo is still offered after five seconds, and after seven nothing brings the drawing back" {
  set_time_limit(2m)
  tab = open_with_heart()
  draw_bar(tab)
  tab.press("c")
  wait(5s)
  expect tab.count("Undo") == 1
  wait(2s)
  expect tab.count("Undo") == 0
  for key in ["f8", "enter", "y"] { tab.press(key) }
  wait(200ms)
  tab.click("Send as a secret")
  expect not is_clear(tab, 140.0, 50.0) and tab.is_visible("Draw your secret first.")
}
