import test_tabs { BrowserTab, css, wait }

import ./helpers {
  bar_link, cross_link, draw, draw_cross, is_clear, link, open_car, open_with_heart, send,
}

with test_tabs

// The picture's top left corner is the window's too.
fn middle_of(tab: BrowserTab, button: Str) -> (F64, F64) {
  box = tab.bounding_box(button)
  ((box.x + box.width / 2.0).round(), (box.y + box.height / 2.0).round())
}

test "a double click on Undo draws no dot, and forgets nothing that could be put back" {
  set_time_limit(2m)
  tab = open_car()
  draw_cross(tab)
  for key in ["z", "z", "c"] { tab.press(key) }
  wait(300ms)
  (x, y) = middle_of(tab, "Undo")
  tab.click("Undo")
  wait(200ms)
  draw(tab, [(x, y)])
  for _ in 0..2 { tab.press("y") }
  expect link(tab) == cross_link

  tab.click("Dismiss")
  wait(600ms)
  draw(tab, [(x, y)])
  expect send(tab)[2..] == [[(x, y + 100.0)]]
}

// Presses whatever is at that place.
fn press_at(tab: BrowserTab, is_touch: Bool, x: F64, y: F64) {
  if is_touch {
    tab.finger_down(css("main"), x, y)
    tab.finger_up()
  } else {
    tab.point_at(css("main"), x, y)
    tab.pointer_down()
    tab.pointer_up()
  }
}

fn first_points(tab: BrowserTab) -> List<(F64, F64)> { send(tab).map(points => points[0]) }

test "only a press within half a second and 10 pixels is ignored, whatever it lands on" {
  set_time_limit(3m)
  tab = open_car()
  (is_touch, is_on_another_undo) = (each(false, true), each(false, true))
  (delay, across, down, is_ignored) = each(
    (0ms, 0.0, 0.0, true),
    (490ms, -6.0, 8.0, true),
    (510ms, 0.0, 0.0, false),
    (100ms, 8.0, -7.0, false),
  )

  draw(tab, [(100.0, 50.0)])
  tab.press("c")
  if is_on_another_undo { draw(tab, [(200.0, 50.0)]) }
  wait(300ms)
  (x, y) = middle_of(tab, "Undo")
  press_at(tab, is_touch, x, y)
  wait(delay)
  press_at(tab, is_touch, x + across, y + down)

  // Stet itself drops a quick tap on a button that has just appeared, from somewhat further off.
  is_dropped = is_touch and is_on_another_undo and delay < 500ms
  if is_ignored or is_dropped {
    expect first_points(tab) == [(100.0, 150.0)]
  } else if is_on_another_undo {
    expect first_points(tab) == [(200.0, 150.0)]
  } else {
    expect first_points(tab) == [(100.0, 150.0), (x + across, y + down + 100.0)]
  }
}

test "a third click on Undo is ignored too" {
  set_time_limit(2m)
  tab = open_with_heart()
  draw_cross(tab)
  for key in ["z", "c"] { tab.press(key) }
  wait(300ms)
  (x, y) = middle_of(tab, "Undo")
  for _ in 0..3 {
    press_at(tab, false, x, y)
    wait(150ms)
  }

  expect not is_clear(tab, x, y) and link(tab) == bar_link
  tab.press("y")
  expect link(tab) == cross_link
}

test "a quick press draws after Undo by keyboard, and after a click on another button" {
  tab = open_car()
  draw(tab, [(100.0, 50.0)])
  tab.press("c")
  wait(300ms)
  is_undone = each(true, false)
  (x, y) = middle_of(tab, if is_undone { "Undo" } else { "Dismiss" })
  if is_undone {
    for key in ["f8", "enter"] { tab.press(key) }
  } else {
    tab.click("Dismiss")
  }

  press_at(tab, false, x, y)
  expect first_points(tab).last() == (x, y + 100.0)
}

test "the keyboard still presses a button after a double click on Undo" {
  tab = open_car()
  draw(tab, [(100.0, 50.0)])
  tab.press("c")
  draw(tab, [(200.0, 50.0)])
  (x, y) = middle_of(tab, "Undo")
  for _ in 0..2 { press_at(tab, false, x, y) }
  for key in ["f8", "enter"] { tab.press(key) }
  expect first_points(tab) == [(200.0, 150.0)]
}
