import test_tabs { BrowserTab, wait }

import ./helpers { brightness, draw, is_clear, open_car }

with test_tabs

// The brightness of two strokes. One is in a corner that the blades miss, and is read at each
// speed, with the beads on its lower edge. They cross the other, which is read once they've parked.
data Strokes { missed: List<Int>, crossed: List<Int> }

fn brightness_along(tab: BrowserTab, x: F64, y: F64, count: Size) -> List<Int> {
  List.filled_by(count, i => brightness(tab, x + 3.0 * F64(i), y))
}

// Every visit draws the same strokes at the same times. Only `switch_to` can make two differ.
fn visit(switch_to: fn(BrowserTab, Speed)) -> Strokes {
  tab = open_car()
  draw(tab, [(540.0, 45.0), (600.0, 45.0)])
  var missed = List<Int>()
  for i, speed in [Speed.slow, :fast, :off] {
    draw(tab, [(200.0 + 30.0 * F64(i), 90.0), (230.0 + 30.0 * F64(i), 90.0)])
    switch_to(tab, speed)
    wait(if speed == :slow { 1s } else { 2s })
    for y in [45.0, 53.0] { missed.append(brightness_along(tab, 564.0, y, 12)) }
  }

  expect is_clear(tab, 570.0, 45.0) and is_clear(tab, 220.0, 90.0)
  crossed = brightness_along(tab, 200.0, 90.0, 30)
  tab.close()
  Strokes { missed, crossed }
}

test "by key or by button, the wipers leave a drawing as it would have been without them" {
  set_time_limit(3m)
  still = visit((_, _) => {})
  for wiped in [visit((tab, _) => tab.press("w")), visit((tab, speed) => tab.click(speed.label))] {
    expect wiped.missed == still.missed

    // Raindrops show through a few of these places, unless the blades have cleared them.
    unchanged = List.filled_by(30, i => wiped.crossed[i] == still.crossed[i])
    expect unchanged.count(is_same => is_same) >= 20
  }
}
