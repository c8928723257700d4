import ./inside_helpers { draw, heaviest, mist_at, run_for }

test "two fingers at once each draw their own line" {
  var inside = Inside(100)
  inside.press(1, :finger, Point(20.0, 20.0))
  inside.press(2, :finger, Point(20.0, 80.0))
  inside.drag(1, Point(50.0, 20.0))
  inside.drag(2, Point(50.0, 80.0))
  inside.lift(1)
  inside.drag(1, Point(80.0, 20.0))
  inside.drag(2, Point(80.0, 80.0))
  expect [20.0, 50.0, 80.0].map(y => mist_at(inside.glass.pane, Point(35.0, y))) == [0, 160, 0]
  expect [20.0, 50.0, 80.0].map(y => mist_at(inside.glass.pane, Point(75.0, y))) == [160, 160, 0]
}

test "a finger that's pressed twice leaves the first mark's water, and no line between" {
  var inside = Inside(100)
  inside.press(1, :finger, Point(20.0, 20.0))
  inside.press(1, :finger, Point(80.0, 20.0))
  expect mist_at(inside.glass.pane, Point(50.0, 20.0)) == 160 and inside.glass.beads.all.size == 1
}

test "a finger that slips off any edge of the glass leaves all that it was pushing there" {
  edge = each(Point(0.0, 51.0), Point(102.0, 51.0), Point(51.0, 0.0), Point(51.0, 102.0))
  var inside = Inside(102)
  inside.press(1, each(Tip.little_finger, Tip.finger), Point(51.0, 51.0))
  inside.drag(1, edge)
  load = inside.fingers.get(1)?.load else panic("the finger has gone")
  inside.slip_off(1)

  // It may swallow a droplet that the finger has just spilled.
  expect load > 0 and inside.glass.beads.all.any(bead => bead.at == edge and bead.water >= load)
  cleared = inside.glass.pane.mist.sum(mist => 160 - Int(mist))
  expect inside.glass.beads.all.sum(bead => Int(bead.water)) == cleared
}

test "a drawing lasts for a minute, is gone in four, and comes back with a breath" {
  var inside = Inside(60)
  inside.press(1, :finger, Point(20.0, 20.0))
  inside.lift(1)
  run_for(edit inside, 60 * ticks_per_second)
  expect mist_at(inside.glass.pane, Point(20.0, 20.0)) == 45
  run_for(edit inside, 180 * ticks_per_second)
  expect inside.glass.pane.mist.all(mist => mist == 160)

  inside.breathe(Point(30.0, 30.0), 80.0)
  run_for(edit inside, 2 * ticks_per_second)
  expect mist_at(inside.glass.pane, Point(20.0, 20.0)) < 170
    and mist_at(inside.glass.pane, Point(40.0, 20.0)) > 240
  expect inside.breaths.is_empty()
}

test "a ghost comes back whole where a drip has run across it" {
  var inside = Inside(60)
  inside.leave_ghosts([Stroke { radius: 4.0, points: [Point(0.0, 30.0), Point(60.0, 30.0)] }])
  inside.glass.beads.add(Bead { at: Point(30.0, 10.0), water: 150_000 })
  run_for(edit inside, 5 * ticks_per_second)
  row = List.filled_by(60, x => F64(x))

  // In five seconds, a track gets back four units of mist at most.
  expect row.any(x => mist_at(inside.glass.pane, Point(x, 30.0)) <= 4)

  inside.breathe(Point(30.0, 30.0), 80.0)
  run_for(edit inside, 2 * ticks_per_second)
  expect row.all(
    x => mist_at(inside.glass.pane, Point(x, 30.0)) <= 160
      and mist_at(inside.glass.pane, Point(x, 20.0)) > 240
  )
}

test "a breath feeds each held bead once where it is, while another runs and all of them dry" {
  var inside = Inside(100)
  (small, large) = (Point(20.0, 20.0), Point(30.0, 20.0))
  inside.glass.beads.add(Bead { at: small, water: 412 })
  inside.glass.beads.add(Bead { at: large, water: 20_012 })
  inside.glass.beads.add(Bead { at: Point(80.0, 20.0), water: 150_000 })
  inside.breathe(Point(25.0, 20.0), 30.0)
  run_for(edit inside, 2 * ticks_per_second)

  // They each lose 12 once before the breath reaches them, and seven times after.
  beads = inside.glass.beads.all
  expect beads.filter(bead => bead.at.x < 50.0).sorted_by(bead => bead.water)
    == [Bead { at: small, water: 500 - 84 }, Bead { at: large, water: 25_000 - 84 }]
  expect beads.any(bead => bead.at.y > 50.0)
}

test "breath fattens a bead until it runs, and leaves alone one that's out of its reach" {
  var inside = Inside(100)
  (near, far) = (Point(20.0, 20.0), Point(80.0, 20.0))
  for at in [near, far] { inside.glass.beads.add(Bead { at, water: 40_000 }) }
  for _ in 0..4 {
    inside.breathe(near, 30.0)
    run_for(edit inside, 2 * ticks_per_second)
  }

  places = inside.glass.beads.all.map(bead => bead.at)
  expect places.has(far) and not places.has(near) and places.any(at => at.y > 20.0)
}

test "the same breath spreads only three times at once, which leaves room for any other" {
  var inside = Inside(10)
  for _ in 0..9 { inside.breathe(Point(5.0, 5.0), 80.0) }
  expect inside.breaths.size == 3
  inside.breathe(Point(5.0, 5.0), 400.0)
  inside.breathe(Point(6.0, 5.0), 80.0)
  expect inside.breaths.size == 5
}

test "on fresh glass, a heavier drip runs faster, up to 1.3 cells a tick" {
  start = Point(320.0, 20.0)
  (water, cells) =
    each((100_000, "0.21"), (200_000, "0.78"), (300_000, "1.30"), (1_000_000, "1.30"))
  var inside = Inside(640)
  inside.glass.beads.add(Bead { at: start, water })
  inside.tick()
  expect start.distance_to(heaviest(inside.glass).at).to_fixed(2) == cells
}

// A feeding adds a quarter in one tick. The mist and droplets that the drip gathers add far less.
test "a drip that keeps pace with the edge of a breath isn't fed again and again" {
  var inside = Inside(160)
  inside.glass.beads.add(Bead { at: Point(80.0, 20.0), water: 180_000 })
  inside.breathe(Point(80.0, 12.0), 80.0)
  while not inside.breaths.is_empty() {
    before = heaviest(inside.glass).water
    inside.tick()
    expect heaviest(inside.glass).water < before + before / 10
  }
}

test "a drip can be chased down the whole glass with right clicks" {
  var inside = Inside(640)
  inside.press(1, :finger, Point(260.0, 30.0))
  for to in [Point(300.0, 90.0), Point(315.0, 60.0)] { inside.drag(1, to) }
  inside.lift(1)
  for _ in 0..21 {
    inside.breathe(heaviest(inside.glass).at.below(-4.0), 80.0)
    run_for(edit inside, 33)
  }

  expect heaviest(inside.glass).water < 1_000_000
}

type Move = press(Bool, Tip, i8, i8) | drag(Bool, i8, i8) | lift(Bool) | breathe(i8, i8) | wait

test "whatever two fingers and a mouth do, no two beads are left overlapping" (moves: List<Move>) {
  var inside = Inside(64)
  for move in moves {
    match move {
      :press(is_left, tip, x, y) => inside.press(Int(is_left), tip, Point(F64(x), F64(y)))
      :drag(is_left, x, y) => inside.drag(Int(is_left), Point(F64(x), F64(y)))
      :lift(is_left) => inside.lift(Int(is_left))
      :breathe(x, y) => inside.breathe(Point(F64(x), F64(y)), 90.0)
      :wait => run_for(edit inside, 10)
    }

    beads = inside.glass.beads.all
    for i, bead in beads { expect not beads[..i].any(other => other.touches(bead)) }
  }
}

type Place = Int where -8 <= it <= 48
type Hand = first | second | third | page

type Deed =
  | draw(Hand, Tip, Place, Place, Place, Place)
  | leave_ghost(Place, Place, Place, Place)
  | leave_doodle(Place, Place)
  | breathe(Place, Place)
  | wait(u8)

fn spot(x: Place, y: Place) -> Point { Point(F64(x), F64(y)) }

// Each of the visitor's hands draws one stroke, in as many parts as it likes, and `missing` draw
// nothing. The beads are removed, since a stroke changes where the drips of the others go.
fn after(deeds: [Deed], missing: [Hand]) -> Inside {
  var inside = Inside(40)
  for deed in deeds {
    match deed {
      :draw(hand, tip, x, y, to_x, to_y) => {
        if missing.has(hand) { continue }
        stroke = if hand == :page { none } else { Int(hand) }
        draw(edit inside, stroke, spot(x, y), spot(to_x, to_y), tip: tip)
        inside.glass.beads = Beads()
      }
      :leave_ghost(x, y, to_x, to_y) =>
        inside.leave_ghosts([Stroke { radius: 4.0, points: [spot(x, y), spot(to_x, to_y)] }])
      :leave_doodle(x, y) => inside.glass.leave_doodle(spot(x, y), 4.0)
      :breathe(x, y) => inside.breathe(spot(x, y), 40.0)
      :wait(ticks) => run_for(edit inside, ticks)
    }
  }

  inside
}

fn expect_no_trace(deeds: [Deed]) {
  var inside = after(deeds, []), missing = List<Hand>()
  for hand in [Hand.third, :second, :first] {
    inside.take_back(Int(hand))
    missing.push(hand)
    expect inside.glass.pane == after(deeds, missing).glass.pane
  }
}

test "taking back strokes leaves the very pane that never had them" (deeds: List<Deed>) {
  expect_no_trace(deeds)
}

test "a stroke leaves no trace among old lines, ghosts and breaths, however long it has been" {
  pause = List.filled(each(0, 1, 10, 45, 70, 130), Deed.wait(203))
  older: List<Deed> = [
    :leave_ghost(5, 0, 5, 40),
    :draw(:page, :little_finger, 15, 0, 15, 40),
    :wait(200),
    :breathe(10, 20),
    :wait(100),
    :draw(:first, :little_finger, 30, 0, 30, 40),
  ]
  slip: List<Deed> = [:draw(:third, :finger, 0, 20, 40, 22), :wait(30), :breathe(30, 30)]
  expect_no_trace(older + pause + slip + pause + [:breathe(0, 10), :wait(50)])
}

test "a doodle that's left late, even under a breath, looks like a ghost that was always there" {
  pause = List.filled(each(0, 1, 10, 70, 130), Deed.wait(203))
  breath: List<Deed> = [:breathe(20, 20), :wait(100)]
  earlier = pause + each(List<Deed>(), breath)
  late = earlier + [:leave_doodle(20, 20)]
  always_there = [Deed.leave_ghost(20, 20, 20, 20)] + earlier
  expect after(late + breath, []).glass.pane == after(always_there + breath, []).glass.pane
  expect_no_trace(late + [:wait(40), :draw(:first, :finger, 0, 20, 40, 22), :wait(30)])
}

fn mist_in_row(inside: Inside, row: Int) -> List<u8> {
  pane = inside.glass.pane
  pane.mist[row * pane.side..(row + 1) * pane.side]
}

fn has_track_in_row(inside: Inside, row: Int) -> Bool {
  mist_in_row(inside, row).any(mist => mist < 20)
}

test "a stroke that's taken back at once leaves no bead, even beyond the glass's edge" {
  var inside = Inside(120)
  (from, to) = each((Point(10.0, 60.0), Point(110.0, 70.0)), (Point(0.0, 0.0), Point(120.0, 0.0)))
  draw(edit inside, 0, from, to, tip: each(Tip.little_finger, Tip.finger, Tip.palm))
  run_for(edit inside, each(0, 3))
  expect inside.glass.beads.all.size > 5
  inside.take_back(0)
  expect inside.glass.beads.all.is_empty() and inside.glass.pane == pane.Pane(120)
}

// The dot's radius is 8, and these beads' are 1 and 2.5.
test "a bead goes if any of it is within a cell of the stroke, and the others stay as they are" {
  var inside = Inside(100)
  draw(edit inside, 0, Point(50.0, 50.0), Point(50.0, 50.0))
  near = [
    Bead { at: Point(50.0, 50.0), water: 1406 },
    Bead { at: Point(59.9, 50.0), water: 1406 },
    Bead { at: Point(50.0, 38.6), water: 22_500 },
  ]
  far = [Bead { at: Point(39.9, 50.0), water: 1406 }, Bead { at: Point(58.2, 41.8), water: 22_500 }]
  for bead in near[..] + far { inside.glass.beads.add(bead) }
  expect inside.glass.beads.all.size == 6
  inside.take_back(0)
  expect inside.glass.beads.all == far
}

test "a stroke's drips that have run clear stay with their tracks, and none outlines it" {
  var inside = Inside(200)
  draw(edit inside, 0, Point(20.0, 40.0), Point(180.0, 40.0))
  run_for(edit inside, 240)
  before = copy inside
  inside.take_back(0)
  for row in 0..50 { expect mist_in_row(inside, row).all(mist => mist == 160) }
  for row in 64..200 { expect mist_in_row(inside, row) == mist_in_row(before, row) }

  // Just below the stroke, a track is redrawn from marks a cell apart, so its soft edge can differ.
  for row in 58..64 {
    for column, was in mist_in_row(before, row) {
      expect (Int(mist_in_row(inside, row)[column]) - was).abs() <= 16
    }
  }

  clear = before.glass.beads.all.filter(bead => bead.at.y - bead.radius() >= 49.0)
  expect has_track_in_row(inside, 60) and clear.size > 3 and inside.glass.beads.all == clear
}

test "a track stays whole where a stroke crossed it, or where it crossed the stroke" {
  is_drip_first = each(true, false)
  var inside = Inside(200)
  inside.glass.beads.add(Bead { at: Point(100.0, 5.0), water: 250_000 })
  if is_drip_first { run_for(edit inside, 300) }
  tip = each(Tip.little_finger, Tip.finger, Tip.palm)
  draw(edit inside, 0, Point(20.0, 70.0), Point(180.0, 70.0), tip: tip)
  run_for(edit inside, 300)
  inside.take_back(0)
  for row in 5..120 { expect has_track_in_row(inside, row) }
  expect mist_in_row(inside, 70).count(mist => mist < 160) <= 12
}

// Depending on the pause, a drip from the level line falls into the upright and runs down it.
test "a drip that ran down the stroke leaves no streak in its place" {
  var inside = Inside(200)
  draw(edit inside, 0, Point(100.0, 50.0), Point(180.0, 50.0))
  run_for(edit inside, each(0, 6, 12, 24))
  draw(edit inside, 1, Point(140.0, 20.0), Point(140.0, 90.0))
  run_for(edit inside, each(0, 60, 400))
  inside.take_back(1)
  for row in [28, 75, 85] {
    expect mist_in_row(inside, row)[136..145].all(mist => mist == 160)
  }

  expect mist_in_row(inside, 50)[100..180].all(mist => mist < 10)
}

test "a track that has been forgotten, after a breath or with age, doesn't come back" {
  is_breathed_on = each(true, false)
  var inside = Inside(60)
  inside.glass.beads.add(Bead { at: Point(30.0, 5.0), water: 250_000 })
  run_for(edit inside, 4 * ticks_per_second)
  inside.glass.beads = Beads()
  if is_breathed_on { inside.breathe(Point(30.0, 30.0), 80.0) }
  run_for(edit inside, (if is_breathed_on { 2 } else { 242 }) * ticks_per_second)
  expect inside.glass.history.marks().all(mark => mark.cause is :breath)
  before = copy inside.glass.pane.mist
  draw(edit inside, 0, Point(10.0, 30.0), Point(50.0, 30.0))
  inside.take_back(0)
  expect inside.glass.pane.mist == before
}
