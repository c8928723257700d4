import test_tabs { css, wait }

import ./helpers {
  breathe, breathe_on, brightness, canvas, draw, draw_bar, is_clear, open_car, right_click,
}

with test_tabs

test "the chosen tip sets the width of the stroke" {
  tab = open_car()
  tab.click("Little finger")
  draw_bar(tab)
  expect is_clear(tab, 140.0, 50.0) and not is_clear(tab, 140.0, 43.0)
  tab.click("Palm")
  draw_bar(tab)
  expect is_clear(tab, 140.0, 30.0) and not is_clear(tab, 212.0, 50.0)
  expect ["Little finger", "Finger", "Palm"].map(
    tip => tab.attribute(tip, "aria-pressed") == "true"
  ) == [false, false, true]
}

test "breathing fogs a drawing over, and leaves its ghost" {
  tab = open_car()
  resting = brightness(tab, 140.0, 50.0)
  draw_bar(tab)
  breathe(tab)
  (ghost, beside) = (brightness(tab, 140.0, 50.0), brightness(tab, 140.0, 37.0))
  expect not is_clear(tab, 140.0, 50.0)
  expect beside > resting + 20 and ghost < beside - 30
}

test "a right click breathes on one spot, and draws nothing" {
  tab = open_car()
  draw(tab, [(80.0, 50.0), (220.0, 50.0)])
  breathe_on(tab, 90.0, 65.0)
  expect not is_clear(tab, 90.0, 50.0) and is_clear(tab, 200.0, 50.0)
  expect brightness(tab, 90.0, 68.0) > brightness(tab, 90.0, 50.0) + 30
}

test "each of several quick right clicks fogs its spot, and Breathe after them fogs the rest" {
  set_time_limit(2m)
  tab = open_car()
  spots = [80.0, 230.0, 400.0, 560.0]
  for x in spots { draw(tab, [(x - 10.0, 60.0), (x + 10.0, 60.0)]) }
  for x in spots {
    right_click(tab, x, 60.0)
    wait(200ms)
  }

  wait(600ms)
  expect spots.map(x => is_clear(tab, x, 60.0)) == [false, false, false, false]
  before = brightness(tab, 210.0, 330.0)
  breathe(tab)
  expect brightness(tab, 210.0, 330.0) > before + 20
}

test "the wipers pass behind a drawing, and leave it and the fog as they were" {
  tab = open_car()
  draw(tab, [(200.0, 90.0), (300.0, 90.0)])
  beside = List.filled_by(6, i => 200.0 + 20.0 * F64(i)).map(x => (x, brightness(tab, x, 76.0)))
  tab.click("Slow")
  var deepest_shadow = 0
  for _ in 0..10 {
    wait(100ms)
    for (x, fog) in beside {
      deepest_shadow = max(deepest_shadow, fog - brightness(tab, x, 76.0))
    }
  }

  expect deepest_shadow > 10
  tab.click("Off")
  wait(2s)
  for (x, fog) in beside {
    expect is_clear(tab, x, 90.0) and brightness(tab, x, 76.0) >= fog - 3
  }
}

test "the controls fit a small phone either way up, and leave most of it to the glass" {
  tab = open_car()
  for (width, height) in [(320, 568), (640, 340)] {
    tab.resize(width, height)
    expect not tab.overflows_horizontally(css("html"))
    expect not tab.overflows_horizontally(css("footer"))
    expect tab.bounding_box(canvas()).height > 0.72 * F64(height)
  }
}

test "on a phone of 360 by 640, no control is cut off or overlaps, and the picture is 480 tall" {
  tab = open_car()
  tab.resize(360, 640)
  boxes = [tab.bounding_box(canvas())] + tab.bounding_boxes(css("footer button, h1"))
  expect boxes.size == 16 and boxes[0].height >= 480.0
  expect not tab.overflows_horizontally(css("html, .tools button"))
  for i, box in boxes {
    expect box.x >= 0.0 and box.x + box.width <= 360.0 and box.y + box.height <= 640.0
    expect not boxes[..i].any(other => other.overlaps(box))
  }
}
