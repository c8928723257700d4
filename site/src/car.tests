import test_tabs { BrowserTab, wait }

import ./helpers { brightness, draw, is_clear, open_car }

with test_tabs

// The brightness along two strokes: one in a corner that the blades miss, and one that they cross.
data Strokes { missed: List<Int>, crossed: List<Int> }

// Every visit draws the same strokes at the same times. Only `switch_to` can make two differ.
fn visit(switch_to: fn(BrowserTab, Speed)) -> Strokes {
  tab = open_car()
  draw(tab, [(540.0, 45.0), (600.0, 45.0)])
  for i, speed in [Speed.slow, :fast, :off] {
    draw(tab, [(200.0 + 30.0 * F64(i), 90.0), (230.0 + 30.0 * F64(i), 90.0)])
    switch_to(tab, speed)
    wait(if speed == :slow { 1s } else { 2s })
  }

  expect is_clear(tab, 570.0, 45.0) and is_clear(tab, 220.0, 90.0)
  strokes = Strokes {
    missed: List.filled_by(20, i => brightness(tab, 540.0 + 3.0 * F64(i), 45.0)),
    crossed: List.filled_by(30, i => brightness(tab, 200.0 + 3.0 * F64(i), 90.0)),
  }

  tab.close()
  strokes
}

test "by key or by button, the wipers leave a drawing as it would have been without them" {
  set_time_limit(3m)
  still = visit((_, _) => {})
  for wiped in [visit((tab, _) => tab.press("w")), visit((tab, speed) => tab.click(speed.label))] {
    expect wiped.missed == still.missed

    // Raindrops show through a few of these places, unless the blades have cleared them.
    unchanged = List.filled_by(30, i => wiped.crossed[i] == still.crossed[i])
    expect unchanged.count(is_same => is_same) >= 20
  }
}
