import ./inside { mist_at }

const middle = Point(20.0, 20.0)
const beside = Point(30.0, 20.0)

fn air(edit pane: Pane, turns: Int) {
  for turn in 0..turns {
    for row in 0..pane.side { pane.air_row(row, turn) }
  }
}

fn breathe(edit pane: Pane) {
  for _ in 0..60 { pane.fog(middle, 100.0) }
}

test "wiping clears a disc, and a second wipe finds no water" {
  var pane = Pane(40)
  first = pane.wipe(middle, 5.0)
  second = pane.wipe(middle, 5.0)
  expect mist_at(pane, middle) == 0 and mist_at(pane, beside) == resting_mist

  // Allowing for its soft edge, the disc covers 66.25 cells of 160 each.
  expect first == 10_600 and second == 0
}

test "wiping, smearing and fogging off the edge of the pane change nothing" {
  outside = each(Point(-50.0, 20.0), Point(20.0, 90.0), Point(1e12, -1e12))
  var pane = Pane(40)
  water = pane.wipe(outside, 5.0)
  pane.smear(outside, 5.0)
  pane.fog(outside, 5.0)
  expect water == 0 and pane == Pane(40)
}

test "wiped glass has less grip until it dries" {
  var pane = Pane(40)
  dry_grip = pane.grip_at(middle)
  _ = pane.wipe(middle, 5.0)
  expect pane.grip_at(middle) == dry_grip - 28_050
  air(edit pane, 255)
  expect pane.grip_at(middle) == dry_grip
}

test "a mark mists over completely, and each breath brings back its ghost" {
  var pane = Pane(40)
  _ = pane.wipe(middle, 5.0)
  pane.smear(middle, 5.0)
  for _ in 0..3 {
    air(edit pane, 800)
    expect pane.mist.all(mist => mist == resting_mist)
    breathe(edit pane)
    expect mist_at(pane, middle) <= 190 and mist_at(pane, beside) >= 250
  }
}

test "a drip's track has no oil on it, so it leaves no ghost" {
  var pane = Pane(40)
  _ = pane.wipe(middle, 5.0)
  breathe(edit pane)
  expect mist_at(pane, middle) == mist_at(pane, beside)
}
