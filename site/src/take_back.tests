// Take back and Put back, on the page. erasing.tests looks at every cell.
import test_tabs { BrowserTab, wait }

import ./helpers {
  bar_link, breathe, brightness, canvas, cross_link, draw, draw_bar, draw_cross, fit_window,
  is_clear, link, message_address, open_car, open_with_heart, resize_picture, send, shade_at,
  shows_heart,
}

with test_tabs

fn open_clean() -> BrowserTab {
  tab = open_car()
  tab.press("c")
  tab.click("Dismiss")
  tab
}

fn is_fog(tab: BrowserTab, x: F64, y: F64) -> Bool {
  not is_clear(tab, x, y) and shade_at(tab, x, y).abs() < 12
}

fn are_both_disabled(tab: BrowserTab) -> Bool {
  tab.is_disabled("Take back") and tab.is_disabled("Put back")
}

test "an upright that's taken back leaves no outline or ghost, and the line it crossed whole" {
  set_time_limit(2m)
  tab = open_clean()
  rim = [20.0, 24.0, 28.0, 32.0, 36.0].flat_map(y => [(132.0, y), (148.0, y)])
  untouched = rim.map(((x, y)) => brightness(tab, x, y))
  draw_cross(tab)
  expect link(tab) == cross_link
  tab.press("z")
  wait(1s)
  expect is_fog(tab, 140.0, 28.0) and is_fog(tab, 140.0, 75.0)
  for i, (x, y) in rim { expect (brightness(tab, x, y) - untouched[i]).abs() < 6 }
  along = [104.0, 124.0, 132.0, 140.0, 148.0, 156.0, 176.0]
  expect along.all(x => is_clear(tab, x, 50.0))
  expect link(tab) == bar_link

  breathe(tab)
  expect along.all(x => brightness(tab, x, 37.0) - brightness(tab, x, 50.0) > 30)
  expect is_fog(tab, 140.0, 28.0) and is_fog(tab, 140.0, 75.0)
}

test "a stroke is put back in its own width, until a new one is drawn" {
  tab = open_clean()
  draw_cross(tab)
  tab.press("z")
  tab.click("Palm")
  tab.press("y")
  wait(200ms)
  expect is_clear(tab, 140.0, 28.0) and is_clear(tab, 140.0, 75.0)
  expect not is_clear(tab, 127.0, 28.0) and not is_clear(tab, 153.0, 28.0)
  expect link(tab) == cross_link

  for _ in 0..2 { tab.press("z") }
  tab.click("Send as a secret")
  expect tab.is_disabled("Take back") and tab.is_visible("Draw your secret first.")
  expect tab.is_enabled("Put back")
  draw(tab, [(300.0, 300.0)])
  expect tab.is_disabled("Put back") and send(tab) == [[(300.0, 400.0)]]
}

test "a stroke that left the picture and came back goes whole, and returns as its two bars" {
  tab = open_clean()
  draw(tab, [(100.0, 300.0), (100.0, 480.0), (300.0, 480.0), (300.0, 300.0)])
  tab.click("Take back")
  wait(200ms)
  expect is_fog(tab, 100.0, 340.0) and is_fog(tab, 300.0, 340.0) and tab.is_disabled("Take back")
  tab.click("Put back")
  expect link(tab) == "AAAERJJQBJLcR7LcB7JQ" and tab.is_disabled("Put back")

  // A taller picture shows the glass at the old one's lower edge.
  resize_picture(tab, 640, 640)
  expect is_clear(tab, 100.0, 530.0) and is_clear(tab, 300.0, 530.0)
  expect is_fog(tab, 200.0, 540.0) and is_fog(tab, 200.0, 400.0)
}

test "a friend's message can't be taken back, and stays hidden and whole under a slip" {
  tab = open_car(message_address)
  expect are_both_disabled(tab)
  tab.press("z")
  places = [270.0, 320.0, 370.0]
  untouched = places.map(x => brightness(tab, x, 220.0))
  draw(tab, [(230.0, 220.0), (410.0, 220.0)])
  tab.press("z")
  wait(200ms)
  for i, x in places { expect (brightness(tab, x, 220.0) - untouched[i]).abs() < 6 }

  breathe(tab)
  for x in [270.0, 370.0] {
    for y in [200.0, 212.0, 220.0, 228.0] { expect shade_at(tab, x, y) > 25 }
  }

  expect is_fog(tab, 320.0, 220.0) and brightness(tab, 320.0, 220.0) > untouched[1] + 20
}

test "of two fingers, the one that began last is taken back, and the other draws no more" {
  tab = open_clean()
  for (finger, x) in [(1, 100.0), (2, 400.0)] {
    tab.finger_down(canvas(), x, 100.0, finger: finger)
  }

  for (finger, x) in [(2, 400.0), (1, 100.0)] {
    tab.finger_move(canvas(), x, 200.0, finger: finger)
  }

  tab.finger_up(finger: 2)
  wait(200ms)
  expect shade_at(tab, 400.0, 180.0) > 25
  tab.press("z")
  tab.finger_move(canvas(), 100.0, 300.0, finger: 1)
  tab.finger_up(finger: 1)
  wait(200ms)
  expect is_fog(tab, 400.0, 180.0) and shade_at(tab, 100.0, 180.0) > 25
  expect is_fog(tab, 100.0, 290.0)
  expect send(tab).map(points => [points[0], points[points.size - 1]])
    == [[(100.0, 200.0), (100.0, 300.0)]]
}

test "Undo is offered for glass whose every stroke was taken back, and they can be put back" {
  tab = open_clean()
  draw_cross(tab)
  for key in ["z", "z", "c"] { tab.press(key) }
  expect tab.count("Undo") == 1 and are_both_disabled(tab)
  tab.click("Undo")
  for _ in 0..2 { tab.press("y") }
  expect link(tab) == cross_link
}

test "a stroke is put back whole after turning the picture has hidden its ends" {
  tab = open_clean()
  resize_picture(tab, 440, 640)
  tab.click("Palm")
  draw(tab, [(220.0, 20.0), (220.0, 620.0)])
  tab.press("z")
  fit_window(tab)
  tab.press("y")
  expect link(tab) == "AAAC2ADUCAMs"
  resize_picture(tab, 440, 640)
  expect is_clear(tab, 220.0, 50.0) and is_clear(tab, 220.0, 590.0)
}

test "a stroke that's taken back doesn't count toward a link's limit" {
  set_time_limit(3m)
  tab = open_clean()
  laps = List.filled_by(64, i => (10.0 + 620.0 * F64(i % 2), 200.0))
  draw(tab, laps)
  draw(tab, [(10.0, 300.0), (630.0, 300.0), (10.0, 300.0)])
  tab.click("Send as a secret")
  expect tab.is_visible("That's too much for a link. Take back some strokes, and try again.")
  expect tab.copied() is none
  tab.press("z")
  expect send(tab) == [laps.map(((x, y)) => (x, y + 100.0))]
}

test "the heart can't be taken back, and goes on being drawn when a stroke is" {
  tab = open_car()
  expect are_both_disabled(tab)
  draw(tab, [(100.0, 50.0)])
  for _ in 0..2 { tab.press("z") }
  wait(1s)
  expect tab.is_disabled("Take back") and is_fog(tab, 100.0, 50.0)
  expect shows_heart(tab)
}

test "the keyboard's stroke ends when it's taken back, and only a new one forgets it" {
  tab = open_clean()
  tab.focus(canvas())
  for key in ["space", "up"] { tab.key_down(key) }
  wait(200ms)
  tab.press("z")
  tab.key_repeat("space")
  wait(200ms)
  for key in ["up", "space"] { tab.key_up(key) }
  for key in ["b", "w", "f", "l"] { tab.press(key) }
  expect tab.is_disabled("Take back") and tab.is_visible("Draw your secret first.")
  tab.press("y")
  [points] = send(tab) else panic("there should be one stroke")
  expect points[0] == (160.0, 210.0) and points.all(((_, y)) => y > 180.0)
}

test "opening a link leaves nothing to take back or put back, and Undo returns both" {
  tab = open_clean()
  draw_cross(tab)
  tab.press("z")
  tab.visit("/#AAABQwDB")
  wait(200ms)
  expect are_both_disabled(tab)
  tab.click("Undo")
  tab.press("y")
  expect link(tab) == cross_link
  for _ in 0..2 { tab.press("z") }
  wait(200ms)
  expect is_fog(tab, 140.0, 50.0) and is_fog(tab, 140.0, 28.0)
}

test "a message that the palm's ghost has hidden shows again when that's taken back" {
  set_time_limit(2m)
  tab = open_car(message_address)
  tab.click("Palm")
  draw(tab, [(270.0, 160.0), (270.0, 280.0)])
  breathe(tab)
  wait(1s)
  expect shade_at(tab, 270.0, 200.0, across: 15.0).abs() < 12
  tab.press("z")
  wait(200ms)

  // A light shines through the line here, so it's less dark than elsewhere.
  for x in [255.0, 285.0] {
    expect brightness(tab, x, 200.0) - brightness(tab, 270.0, 200.0) > 18
  }
}

test "a stroke that's taken back has no ghost, and is put back clear after a breath" {
  set_time_limit(2m)
  tab = open_with_heart()
  draw_bar(tab)
  tab.press("z")
  breathe(tab)
  wait(1s)
  expect shade_at(tab, 140.0, 50.0, across: 0.0, down: 13.0).abs() < 12
  tab.press("y")
  wait(200ms)
  expect is_clear(tab, 140.0, 50.0) and link(tab) == bar_link
}
