import test_tabs { css, wait }

import ./helpers { breathe, brightness, draw, open_car, shows_heart }

with test_tabs

test "the hints lead from drawing to breathing, and then go" {
  tab = open_car()
  wait(400ms)
  tab.click("Breathe")
  expect tab.texts(css(".hint p")) == ["Draw in the fog with your finger."]
  draw(tab, [(100.0, 50.0)])
  expect tab.texts(css(".hint p")) == ["Now breathe on the glass, and see what comes back."]
  tab.click("Breathe")
  draw(tab, [(100.0, 50.0)])
  expect tab.count(css(".hint p")) == 0
}

test "the page draws a heart, and hides a word that only breath shows" {
  tab = open_car()
  wait(1s)
  expect shows_heart(tab)

  // These points are on the stem of the H, and beside it.
  expect (brightness(tab, 64.0, 178.0) - brightness(tab, 53.0, 178.0)).abs() < 10
  breathe(tab)
  expect brightness(tab, 64.0, 178.0) - brightness(tab, 53.0, 178.0) > 25
}

test "the page survives random use, and a window that's squashed in mid stroke" {
  tab = open_car()
  tab.point_at(css("canvas"), 100.0, 30.0)
  tab.pointer_down()
  tab.resize(640, 50)
  wait(200ms)
  tab.point_at(css("canvas"), 200.0, 40.0)
  tab.pointer_up()
  tab.resize(640, 560)
  tab.run_random_steps(15)
  expect tab.is_visible(css("canvas"))
}
