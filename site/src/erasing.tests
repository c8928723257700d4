// What Take back leaves on the glass, cell by cell. take_back.tests tries it on the page.
import ./bead { Bead }
import ./breath { Breath }
import ./finger { Tip }
import ./inside {
  Inside, add_bead, draw, leave_doodle_dab, remove_beads, run_for, ticks_per_second,
}
import ./point { Point }
import ./stroke { Stroke }

type Place = Int where -8 <= it <= 48
type Hand = first | second | third | page

type Deed =
  | draw(Hand, Tip, Place, Place, Place, Place)
  | leave_ghost(Place, Place, Place, Place)
  | leave_doodle(Place, Place)
  | breathe(Place, Place)
  | wait(u8)

fn spot(x: Place, y: Place) -> Point { Point(F64(x), F64(y)) }

// Each of the visitor's hands draws one stroke, in as many parts as it likes, and `missing` draw
// nothing. The beads are removed, since a stroke changes where the drips of the others go.
fn after(deeds: [Deed], missing: [Hand]) -> Inside {
  var inside = Inside(40)
  for deed in deeds {
    match deed {
      :draw(hand, tip, x, y, to_x, to_y) => {
        if missing.has(hand) { continue }
        stroke = if hand == :page { none } else { Int(hand) }
        draw(edit inside, stroke, spot(x, y), spot(to_x, to_y), tip: tip)
        remove_beads(edit inside)
      }
      :leave_ghost(x, y, to_x, to_y) =>
        inside.leave_ghosts([Stroke { radius: 4.0, points: [spot(x, y), spot(to_x, to_y)] }])
      :leave_doodle(x, y) => leave_doodle_dab(edit inside, spot(x, y))
      :breathe(x, y) => inside.breathe(Breath(spot(x, y), 40.0))
      :wait(ticks) => run_for(edit inside, ticks)
    }
  }

  inside
}

fn expect_no_trace(deeds: [Deed]) {
  var inside = after(deeds, []), missing = List<Hand>()
  for hand in [Hand.third, :second, :first] {
    inside.take_back(Int(hand))
    missing.push(hand)
    expect inside.glass.pane == after(deeds, missing).glass.pane
  }
}

test "taking back strokes leaves the very pane that never had them" (deeds: List<Deed>) {
  expect_no_trace(deeds)
}

test "a stroke leaves no trace among old lines, ghosts and breaths, however long it has been" {
  pause = List.filled(each(0, 1, 10, 45, 70, 130), Deed.wait(203))
  older: List<Deed> = [
    :leave_ghost(5, 0, 5, 40),
    :draw(:page, :little_finger, 15, 0, 15, 40),
    :wait(200),
    :breathe(10, 20),
    :wait(100),
    :draw(:first, :little_finger, 30, 0, 30, 40),
  ]
  slip: List<Deed> = [:draw(:third, :finger, 0, 20, 40, 22), :wait(30), :breathe(30, 30)]
  expect_no_trace(older + pause + slip + pause + [:breathe(0, 10), :wait(50)])
}

test "a doodle that's left late, even under a breath, looks like a ghost that was always there" {
  pause = List.filled(each(0, 1, 10, 70, 130), Deed.wait(203))
  breath: List<Deed> = [:breathe(20, 20), :wait(100)]
  earlier = pause + each(List<Deed>(), breath)
  late = earlier + [:leave_doodle(20, 20)]
  always_there = [Deed.leave_ghost(20, 20, 20, 20)] + earlier
  expect after(late + breath, []).glass.pane == after(always_there + breath, []).glass.pane
  expect_no_trace(late + [:wait(40), :draw(:first, :finger, 0, 20, 40, 22), :wait(30)])
}

fn mist_in_row(inside: Inside, row: Int) -> List<u8> {
  pane = inside.glass.pane
  pane.mist[row * pane.side..(row + 1) * pane.side]
}

fn has_track_in_row(inside: Inside, row: Int) -> Bool {
  mist_in_row(inside, row).any(mist => mist < 20)
}

test "a stroke that's taken back at once leaves no bead, even beyond the glass's edge" {
  var inside = Inside(120)
  (from, to) = each((Point(10.0, 60.0), Point(110.0, 70.0)), (Point(0.0, 0.0), Point(120.0, 0.0)))
  draw(edit inside, 0, from, to, tip: each(Tip.little_finger, Tip.finger, Tip.palm))
  run_for(edit inside, each(0, 3))
  expect inside.glass.beads.all.size > 5
  inside.take_back(0)
  expect inside.glass.beads.all.is_empty() and inside.glass.pane == Pane(120)
}

// The dot's radius is 8, and these beads' are 1 and 2.5.
test "a bead goes if any of it is within a cell of the stroke, and the others stay as they are" {
  var inside = Inside(100)
  draw(edit inside, 0, Point(50.0, 50.0), Point(50.0, 50.0))
  near = [
    Bead { at: Point(50.0, 50.0), water: 1406 },
    Bead { at: Point(59.9, 50.0), water: 1406 },
    Bead { at: Point(50.0, 38.6), water: 22_500 },
  ]
  far = [Bead { at: Point(39.9, 50.0), water: 1406 }, Bead { at: Point(58.2, 41.8), water: 22_500 }]
  for bead in near[..] + far { add_bead(edit inside, bead) }
  expect inside.glass.beads.all.size == 6
  inside.take_back(0)
  expect inside.glass.beads.all == far
}

test "a stroke's drips that have run clear stay with their tracks, and none outlines it" {
  var inside = Inside(200)
  draw(edit inside, 0, Point(20.0, 40.0), Point(180.0, 40.0))
  run_for(edit inside, 240)
  before = copy inside
  inside.take_back(0)
  for row in 0..50 { expect mist_in_row(inside, row).all(mist => mist == 160) }
  for row in 64..200 { expect mist_in_row(inside, row) == mist_in_row(before, row) }

  // Just below the stroke, a track is redrawn from marks a cell apart, so its soft edge can differ.
  for row in 58..64 {
    for column, was in mist_in_row(before, row) {
      expect (Int(mist_in_row(inside, row)[column]) - was).abs() <= 16
    }
  }

  clear = before.glass.beads.all.filter(bead => bead.at.y - bead.radius() >= 49.0)
  expect has_track_in_row(inside, 60) and clear.size > 3 and inside.glass.beads.all == clear
}

test "a track stays whole where a stroke crossed it, or where it crossed the stroke" {
  is_drip_first = each(true, false)
  var inside = Inside(200)
  add_bead(edit inside, Bead { at: Point(100.0, 5.0), water: 250_000 })
  if is_drip_first { run_for(edit inside, 300) }
  tip = each(Tip.little_finger, Tip.finger, Tip.palm)
  draw(edit inside, 0, Point(20.0, 70.0), Point(180.0, 70.0), tip: tip)
  run_for(edit inside, 300)
  inside.take_back(0)
  for row in 5..120 { expect has_track_in_row(inside, row) }
  expect mist_in_row(inside, 70).count(mist => mist < 160) <= 12
}

// Depending on the pause, a drip from the level line falls into the upright and runs down it.
test "a drip that ran down the stroke leaves no streak in its place" {
  var inside = Inside(200)
  draw(edit inside, 0, Point(100.0, 50.0), Point(180.0, 50.0))
  run_for(edit inside, each(0, 6, 12, 24))
  draw(edit inside, 1, Point(140.0, 20.0), Point(140.0, 90.0))
  run_for(edit inside, each(0, 60, 400))
  inside.take_back(1)
  for row in [28, 75, 85] {
    expect mist_in_row(inside, row)[136..145].all(mist => mist == 160)
  }

  expect mist_in_row(inside, 50)[100..180].all(mist => mist < 10)
}

test "a track that has been forgotten, after a breath or with age, doesn't come back" {
  is_breathed_on = each(true, false)
  var inside = Inside(60)
  add_bead(edit inside, Bead { at: Point(30.0, 5.0), water: 250_000 })
  run_for(edit inside, 4 * ticks_per_second)
  remove_beads(edit inside)
  if is_breathed_on { inside.breathe(Breath(Point(30.0, 30.0), 80.0)) }
  run_for(edit inside, (if is_breathed_on { 2 } else { 242 }) * ticks_per_second)
  expect inside.glass.history.marks().all(mark => mark.cause is :breath)
  before = copy inside.glass.pane.mist
  draw(edit inside, 0, Point(10.0, 30.0), Point(50.0, 30.0))
  inside.take_back(0)
  expect inside.glass.pane.mist == before
}
