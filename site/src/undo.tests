import test_tabs { BrowserTab, wait }

import ./helpers { draw, link, open_car, send }

with test_tabs

// The picture's top left corner is the window's too.
fn middle_of_undo(tab: BrowserTab) -> (F64, F64) {
  box = tab.bounding_box("Undo")
  (box.x + box.width / 2.0, box.y + box.height / 2.0)
}

test "a double click on Undo draws no dot, and forgets nothing that could be put back" {
  tab = open_car()
  draw(tab, [(100.0, 50.0), (180.0, 50.0)])
  draw(tab, [(140.0, 20.0), (140.0, 90.0)])
  for key in ["z", "z", "c"] { tab.press(key) }
  wait(300ms)
  (x, y) = middle_of_undo(tab)
  tab.click("Undo")
  wait(200ms)
  draw(tab, [(x, y)])
  for _ in 0..2 { tab.press("y") }
  expect link(tab) == "AAAERJFWBdFWRTE4BTF-"

  tab.click("Dismiss")
  wait(600ms)
  draw(tab, [(x, y)])
  expect send(tab)[2..] == [[(x.round(), y.round() + 100.0)]]
}
