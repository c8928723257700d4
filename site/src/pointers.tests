import test_tabs { wait }

import ./helpers {
  breathe, brightness, canvas, draw, draw_bar, fit_window, is_clear, link, open_car,
  open_with_heart, resize_picture, send, shade_at,
}

with test_tabs

test "dragging clears the fog along the stroke, and hovering doesn't" {
  tab = open_car()
  tab.point_at(canvas(), 100.0, 90.0)
  draw_bar(tab)
  tab.point_at(canvas(), 240.0, 50.0)
  wait(200ms)
  expect [80.0, 100.0, 140.0, 180.0, 210.0].map(x => is_clear(tab, x, 50.0))
    == [false, true, true, true, false]
  expect not is_clear(tab, 100.0, 80.0) and not is_clear(tab, 140.0, 36.0)
}

test "two fingers draw two lines, and an interrupted touch isn't joined to the next" {
  tab = open_car()
  tab.finger_down(canvas(), 100.0, 40.0, finger: 1)
  tab.finger_down(canvas(), 100.0, 80.0, finger: 2)
  tab.finger_move(canvas(), 130.0, 40.0, finger: 1)
  tab.finger_move(canvas(), 130.0, 80.0, finger: 2)
  tab.cancel_touch()
  tab.finger_down(canvas(), 200.0, 40.0, finger: 1)
  wait(200ms)
  expect [40.0, 60.0, 80.0].map(y => is_clear(tab, 115.0, y)) == [true, false, true]
  expect not is_clear(tab, 165.0, 40.0) and is_clear(tab, 200.0, 40.0)
}

test "a finger that's held still leaves a clear dot, and no breath" {
  set_time_limit(2m)
  tab = open_with_heart()
  around = [(115.0, 50.0), (165.0, 50.0), (140.0, 30.0)]
  resting = around.map(((x, y)) => brightness(tab, x, y))
  tab.finger_down(canvas(), 140.0, 50.0)
  wait(2s)
  tab.finger_up()
  wait(1s)
  for i, (x, y) in around { expect (brightness(tab, x, y) - resting[i]).abs() < 6 }
  expect is_clear(tab, 140.0, 50.0) and link(tab) == "AAABRTFW"
}

// It goes off the bottom of the picture, along the dashboard, and back up.
const dipped_u = [(100.0, 300.0), (100.0, 480.0), (300.0, 480.0), (300.0, 300.0)]

test "a stroke that dips below the picture is sent as the two bars that were seen" {
  set_time_limit(2m)
  sender = open_car()
  draw(sender, dipped_u)
  expect send(sender) == [[(100.0, 400.0), (100.0, 540.0)], [(300.0, 540.0), (300.0, 400.0)]]
  sent = link(sender)
  sender.close()

  // The bars arrive in the middle, from y = 150 to 290, with nothing between their lower ends.
  tab = open_car("/#{sent}")
  breathe(tab)
  for x in [220.0, 420.0] { expect shade_at(tab, x, 280.0, across: 15.0) > 25 }

  for y in [290.0, 310.0] {
    expect (brightness(tab, 320.0, y - 15.0) - brightness(tab, 320.0, y)).abs() < 12
  }
}

test "a taller window shows no ghost where the pointer crossed below the picture" {
  tab = open_car()
  draw(tab, dipped_u)
  resize_picture(tab, 640, 640)
  breathe(tab)
  expect (brightness(tab, 200.0, 565.0) - brightness(tab, 200.0, 580.0)).abs() < 12
  for x in [100.0, 300.0] {
    expect brightness(tab, x - 15.0, 500.0) - brightness(tab, x, 500.0) > 25
  }
}

test "the ends of a stroke that turning the screen has hidden still go in the link" {
  tab = open_car()
  resize_picture(tab, 440, 640)
  draw(tab, [(220.0, 20.0), (220.0, 620.0)])
  fit_window(tab)
  expect send(tab) == [[(320.0, 20.0), (320.0, 620.0)]]
}

// A test's pointer can't leave the window, so the other edges are tried in frame.tests.
test "a stroke runs to the edge however fast or slow, and goes on from where it comes in" {
  tab = open_car()
  creeping_out = [(20.0, 438.0), (20.0, 439.0), (20.0, 441.0)]
  slanting_in_and_out = [(60.0, 500.0), (260.0, 300.0), (560.0, 500.0)]
  draw(tab, creeping_out[..] + slanting_in_and_out)

  // It was let go outside, so it doesn't come back in.
  tab.point_at(canvas(), 560.0, 300.0)
  expect send(tab)
    == [[(20.0, 538.0), (20.0, 540.0)], [(120.0, 540.0), (260.0, 400.0), (470.0, 540.0)]]
}

test "the way outside doesn't count toward a link's limit" {
  set_time_limit(2m)
  tab = open_car()
  laps = List.filled_by(70, i => (10.0 + 620.0 * F64(i % 2), 480.0))
  draw(tab, dipped_u[..2] + laps + dipped_u[2..])
  expect send(tab) == [[(100.0, 400.0), (100.0, 540.0)], [(300.0, 540.0), (300.0, 400.0)]]
}

test "one finger leaves and comes back while another goes on drawing" {
  tab = open_car()
  tab.finger_down(canvas(), 100.0, 400.0, finger: 1)
  tab.finger_down(canvas(), 400.0, 300.0, finger: 2)
  for (x, y) in [(100.0, 480.0), (300.0, 480.0), (300.0, 400.0)] {
    tab.finger_move(canvas(), x, y, finger: 1)
    tab.finger_move(canvas(), x + 300.0, y - 200.0, finger: 2)
  }

  for finger in [1, 2] { tab.finger_up(finger: finger) }
  expect send(tab).map(points => [points[0], points[points.size - 1]]) == [
    [(100.0, 500.0), (100.0, 540.0)],
    [(400.0, 400.0), (600.0, 300.0)],
    [(300.0, 540.0), (300.0, 500.0)],
  ]
}

test "a stroke comes back with the tip that it began with, but not after Clean" {
  tab = open_car()
  tab.point_at(canvas(), 100.0, 50.0)
  tab.pointer_down()
  tab.point_at(canvas(), 100.0, 480.0)
  tab.press("f")
  for y in [480.0, 30.0] { tab.point_at(canvas(), 180.0, y) }
  wait(200ms)
  expect is_clear(tab, 180.0, 50.0) and not is_clear(tab, 165.0, 50.0)

  tab.point_at(canvas(), 180.0, 480.0)
  tab.press("c")
  for y in [70.0, 30.0] { tab.point_at(canvas(), 180.0, y) }
  tab.pointer_up()
  tab.click("Send as a secret")
  expect tab.is_visible("Draw your secret first.") and not is_clear(tab, 180.0, 50.0)
}

test "resizing in mid stroke draws nothing from a place that's hidden, or that was" {
  tab = open_car()
  tab.point_at(canvas(), 100.0, 300.0)
  tab.pointer_down()
  tab.point_at(canvas(), 100.0, 480.0)
  resize_picture(tab, 640, 640)
  for y in [50.0, 20.0] { tab.point_at(canvas(), 200.0, y) }
  fit_window(tab)
  tab.point_at(canvas(), 200.0, 60.0)
  tab.pointer_up()
  expect send(tab) == [
    [(100.0, 400.0), (100.0, 540.0)],
    [(200.0, 50.0), (200.0, 20.0)],
    [(200.0, 100.0), (200.0, 160.0)],
  ]
}
