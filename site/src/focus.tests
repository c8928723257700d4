import test_tabs { BrowserTab, css, role, wait }

import ./helpers { bar_link, canvas, draw, draw_bar, is_clear, link, open_car, right_click, send }

with test_tabs

test "after I draw, Enter and Space don't press Clean or Take back again, until I Tab there" {
  set_time_limit(2m)
  tab = open_car()
  tab.click("Clean the glass")
  draw_bar(tab)
  for key in ["enter", "space"] { tab.press(key) }
  wait(200ms)
  expect is_clear(tab, 140.0, 50.0) and link(tab) == bar_link

  tab.click("Take back")
  draw_bar(tab)
  tab.press("space")
  expect tab.is_enabled("Take back") and link(tab) == bar_link

  for (key, is_drawn) in [("z", false), ("y", true)] {
    tab.press(key)
    wait(200ms)
    expect is_clear(tab, 140.0, 50.0) == is_drawn
  }

  // Send has the focus, and Clean is two buttons before it.
  for _ in 0..2 { tab.press("shift+tab") }
  tab.press("enter")
  wait(200ms)
  expect not is_clear(tab, 140.0, 50.0) and tab.is_disabled("Take back")
}

type Press = click | right_click | touch

fn press_glass(tab: BrowserTab, press: Press) {
  match press {
    :click => draw(tab, [(100.0, 300.0)])
    :right_click => right_click(tab, 100.0, 300.0)
    :touch => {
      tab.finger_down(canvas(), 100.0, 300.0)
      tab.finger_up()
    }
  }
}

// Neither a button nor the keyboard's finger has the keys, so they change nothing.
fn expect_idle_keys(tab: BrowserTab) {
  expect tab.count(css("button:focus, canvas:focus")) == 0

  // A notice mentions F8 once any key has been pressed.
  tab.press("x")
  before = tab.screen()
  for key in ["enter", "space"] { tab.press(key) }
  expect tab.screen() == before
}

test "whichever button I've used, and however I press on the glass, the keys then press none" {
  set_time_limit(3m)
  tab = open_car()
  press = each(Press.click, :right_click, :touch)
  for x in [100.0, 140.0, 180.0] { draw(tab, [(x, 50.0)]) }
  for place in [".controls > :first-child", ".controls", ".controls > :last-child", ".tools"] {
    for i in 1..=7 {
      button = css("{place} > button:nth-of-type({i})")
      if tab.count(button) == 0 { continue }
      if tab.is_disabled(button) { tab.press("z") }
      if press == :touch { tab.tap(button) } else { tab.click(button) }
      if tab.count(role(:dialog)) > 0 { tab.press("escape") }
      press_glass(tab, press)
      expect_idle_keys(tab)
    }
  }
}

test "nor does a notice or Help give the keys back to a button that I'd left for the glass" {
  set_time_limit(3m)
  tab = open_car()
  draw_bar(tab)
  tab.click("Clean the glass")
  if each(true, false) {
    tab.press("f8")
    expect tab.is_focused("Undo")
  }

  press_glass(tab, :click)
  expect_idle_keys(tab)
  match each("wait", "undo", "help") {
    "wait" => wait(7s)
    "undo" => {
      for key in ["f8", "enter"] { tab.press(key) }
      wait(200ms)
      expect is_clear(tab, 140.0, 50.0)
    }
    else => for key in ["?", "escape"] { tab.press(key) }
  }

  expect_idle_keys(tab)
}

test "a click on the glass leaves the keyboard's finger there, if I'd reached it by Tab" {
  tab = open_car()
  tab.press("tab")
  press_glass(tab, :click)
  tab.press("space")
  expect send(tab) == [[(100.0, 400.0)], [(160.0, 210.0)]]
}
