import ./inside { heaviest, mist_at }

fn drawn(points: [Point], tip: Tip = :finger) -> Glass {
  var glass = Glass(200)
  var finger = Finger.press(edit glass, tip, points[0])
  for point in points[1..] { finger.drag(edit glass, point) }
  finger.lift(edit glass)
  glass
}

test "one quick move clears an unbroken line, as wide as the tip" {
  (tip, half_width) = each((Tip.little_finger, 4.0), (Tip.finger, 8.0), (Tip.palm, 26.0))
  glass = drawn([Point(30.0, 100.0), Point(170.0, 100.0)], tip: tip)
  for x in 30..170 {
    expect mist_at(glass.pane, Point(F64(x), 100.0 + half_width - 2.0)) == 0
    expect mist_at(glass.pane, Point(F64(x), 100.0 + half_width + 1.0)) == 160
  }
}

test "every tip leaves a ghost wherever it clears the mist, and nowhere else" {
  tip = each(Tip.little_finger, Tip.finger, Tip.palm)
  var glass = drawn([Point(30.0, 40.0), Point(70.0, 60.0)], tip: tip)
  before = copy glass.pane.mist
  for turn in 0..800 {
    for row in 35..65 { glass.pane.air_row(row, turn) }
  }

  for _ in 0..40 { glass.pane.fog(Point(100.0, 50.0), 400.0) }
  for cell in 35 * 200..65 * 200 {
    if before[cell] == 0 { expect glass.pane.mist[cell] < 170 }
    if before[cell] == 160 { expect glass.pane.mist[cell] > 200 }
  }
}

test "a tap leaves all of its water in one bead, just below" {
  glass = drawn([Point(50.0, 50.0), Point(50.0, 50.0)])
  cleared = glass.pane.mist.sum(mist => 160 - Int(mist))
  expect glass.beads.all == [Bead { at: Point(50.0, 58.2), water: cleared }]
}

test "a level stroke leaves beads on both edges, with most of the water on the lower one" {
  (from, to) = each((10.0, 190.0), (190.0, 10.0))
  beads = drawn([Point(from, 100.0), Point(to, 100.0)]).beads.all
    .filter(bead => (bead.at.x - to).abs() > 10.0)
  upper = beads.filter(bead => bead.at.y.is_near(91.8, 0.01))
  lower = beads.filter(bead => bead.at.y.is_near(108.2, 0.01))
  expect upper.size >= 5 and lower.size >= 5 and upper.size + lower.size == beads.size
  expect lower.sum(bead => Int(bead.water)) > 2 * upper.sum(bead => Int(bead.water))
}

test "the water of a V gathers at its point, and drips from there" {
  var glass = drawn([Point(60.0, 20.0), Point(100.0, 100.0), Point(115.0, 70.0)])
  expect heaviest(glass).at.distance_to(Point(100.0, 108.0)) < 2.0
  for _ in 0..600 { _ = glass.run_beads() }
  expect glass.pane.mist[140 * 200 + 85..140 * 200 + 115].has(0)
}

test "a finger sweeps up a bead that's in its way" {
  var glass = Glass(200)
  glass.beads.add(Bead { at: Point(100.0, 100.0), water: 30_000 })
  var finger = Finger.press(edit glass, :finger, Point(80.0, 100.0))
  finger.drag(edit glass, Point(120.0, 100.0))
  expect glass.beads.all.all(bead => (bead.at.y - 100.0).abs() > 8.0)
}

test "a hand that creeps along, half a cell at a time, still draws and leaves heavy beads" {
  glass = drawn(List.filled_by(300, i => Point(20.0 + F64(i) / 2.0, 50.0 + F64(i / 3) / 2.0)))
  for x in 20..168 {
    expect mist_at(glass.pane, Point(F64(x), 50.0 + F64(x - 20) / 3.0)) == 0
  }

  expect glass.beads.all.count(bead => bead.water > 60_000) >= 2
}
