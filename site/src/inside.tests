// The other tests that need no page import these helpers from ./inside.
import ./pane { Pane }

// With no stroke's number, it's the page that draws, and not the visitor.
pub fn draw(edit inside: Inside, stroke: Int?, from: Point, to: Point, tip: Tip = :finger) {
  inside.press(1, tip, from, stroke: stroke)
  inside.drag(1, to)
  inside.lift(1)
}

pub fn run_for(edit inside: Inside, ticks: Int) {
  for _ in 0..ticks { inside.tick() }
}

// Only this module may change an Inside's glass, so other tests go through these three.
pub fn add_bead(edit inside: Inside, bead: Bead) { inside.glass.beads.add(bead) }

pub fn remove_beads(edit inside: Inside) { inside.glass.beads = Beads() }

pub fn leave_doodle_dab(edit inside: Inside, at: Point) { inside.glass.leave_doodle(at, 4.0) }

pub fn mist_at(pane: Pane, point: Point) -> u8 { pane.mist[pane.cell_at(point)] }

pub fn heaviest(glass: Glass) -> Bead {
  glass.beads.all.max_by(bead => bead.water) else panic("there are no beads")
}

test "two fingers at once each draw their own line" {
  var inside = Inside(100)
  inside.press(1, :finger, Point(20.0, 20.0))
  inside.press(2, :finger, Point(20.0, 80.0))
  inside.drag(1, Point(50.0, 20.0))
  inside.drag(2, Point(50.0, 80.0))
  inside.lift(1)
  inside.drag(1, Point(80.0, 20.0))
  inside.drag(2, Point(80.0, 80.0))
  expect [20.0, 50.0, 80.0].map(y => mist_at(inside.glass.pane, Point(35.0, y))) == [0, 160, 0]
  expect [20.0, 50.0, 80.0].map(y => mist_at(inside.glass.pane, Point(75.0, y))) == [160, 160, 0]
}

test "a finger that's pressed twice leaves the first mark's water, and no line between" {
  var inside = Inside(100)
  inside.press(1, :finger, Point(20.0, 20.0))
  inside.press(1, :finger, Point(80.0, 20.0))
  expect mist_at(inside.glass.pane, Point(50.0, 20.0)) == 160 and inside.glass.beads.all.size == 1
}

test "a finger that slips off any edge of the glass leaves all that it was pushing there" {
  edge = each(Point(0.0, 51.0), Point(102.0, 51.0), Point(51.0, 0.0), Point(51.0, 102.0))
  var inside = Inside(102)
  inside.press(1, each(Tip.little_finger, Tip.finger), Point(51.0, 51.0))
  inside.drag(1, edge)
  load = inside.fingers.get(1)?.load else panic("the finger has gone")
  inside.slip_off(1)

  // It may swallow a droplet that the finger has just spilled.
  expect load > 0 and inside.glass.beads.all.any(bead => bead.at == edge and bead.water >= load)
  cleared = inside.glass.pane.mist.sum(mist => 160 - Int(mist))
  expect inside.glass.beads.all.sum(bead => Int(bead.water)) == cleared
}

test "a drawing lasts for a minute, is gone in four, and comes back with a breath" {
  var inside = Inside(60)
  inside.press(1, :finger, Point(20.0, 20.0))
  inside.lift(1)
  run_for(edit inside, 60 * ticks_per_second)
  expect mist_at(inside.glass.pane, Point(20.0, 20.0)) == 45
  run_for(edit inside, 180 * ticks_per_second)
  expect inside.glass.pane.mist.all(mist => mist == 160)

  inside.breathe(Breath(Point(30.0, 30.0), 80.0))
  run_for(edit inside, 2 * ticks_per_second)
  expect mist_at(inside.glass.pane, Point(20.0, 20.0)) < 170
    and mist_at(inside.glass.pane, Point(40.0, 20.0)) > 240
  expect inside.breaths.is_empty()
}

test "a ghost comes back whole where a drip has run across it" {
  var inside = Inside(60)
  inside.leave_ghosts([Stroke { radius: 4.0, points: [Point(0.0, 30.0), Point(60.0, 30.0)] }])
  add_bead(edit inside, Bead { at: Point(30.0, 10.0), water: 150_000 })
  run_for(edit inside, 5 * ticks_per_second)
  row = List.filled_by(60, x => F64(x))

  // In five seconds, a track gets back four units of mist at most.
  expect row.any(x => mist_at(inside.glass.pane, Point(x, 30.0)) <= 4)

  inside.breathe(Breath(Point(30.0, 30.0), 80.0))
  run_for(edit inside, 2 * ticks_per_second)
  expect row.all(
    x => mist_at(inside.glass.pane, Point(x, 30.0)) <= 160
      and mist_at(inside.glass.pane, Point(x, 20.0)) > 240
  )
}

test "a breath feeds each held bead once where it is, while another runs and all of them dry" {
  var inside = Inside(100)
  (small, large) = (Point(20.0, 20.0), Point(30.0, 20.0))
  add_bead(edit inside, Bead { at: small, water: 412 })
  add_bead(edit inside, Bead { at: large, water: 20_012 })
  add_bead(edit inside, Bead { at: Point(80.0, 20.0), water: 150_000 })
  inside.breathe(Breath(Point(25.0, 20.0), 30.0))
  run_for(edit inside, 2 * ticks_per_second)

  // They each lose 12 once before the breath reaches them, and seven times after.
  beads = inside.glass.beads.all
  expect beads.filter(bead => bead.at.x < 50.0).sorted_by(bead => bead.water)
    == [Bead { at: small, water: 500 - 84 }, Bead { at: large, water: 25_000 - 84 }]
  expect beads.any(bead => bead.at.y > 50.0)
}

test "breath fattens a bead until it runs, and leaves alone one that's out of its reach" {
  var inside = Inside(100)
  (near, far) = (Point(20.0, 20.0), Point(80.0, 20.0))
  for at in [near, far] { add_bead(edit inside, Bead { at, water: 40_000 }) }
  for _ in 0..4 {
    inside.breathe(Breath(near, 30.0))
    run_for(edit inside, 2 * ticks_per_second)
  }

  places = inside.glass.beads.all.map(bead => bead.at)
  expect places.has(far) and not places.has(near) and places.any(at => at.y > 20.0)
}

test "the same breath spreads only three times at once, which leaves room for any other" {
  var inside = Inside(10)
  for _ in 0..9 { inside.breathe(Breath(Point(5.0, 5.0), 80.0)) }
  expect inside.breaths.size == 3
  inside.breathe(Breath(Point(5.0, 5.0), 400.0))
  inside.breathe(Breath(Point(6.0, 5.0), 80.0))
  expect inside.breaths.size == 5
}

test "on fresh glass, a heavier drip runs faster, up to 1.3 cells a tick" {
  start = Point(320.0, 20.0)
  (water, cells) =
    each((100_000, "0.21"), (200_000, "0.78"), (300_000, "1.30"), (1_000_000, "1.30"))
  var inside = Inside(640)
  add_bead(edit inside, Bead { at: start, water })
  inside.tick()
  expect start.distance_to(heaviest(inside.glass).at).to_fixed(2) == cells
}

// A feeding adds a quarter in one tick. The mist and droplets that the drip gathers add far less.
test "a drip that keeps pace with the edge of a breath isn't fed again and again" {
  var inside = Inside(160)
  add_bead(edit inside, Bead { at: Point(80.0, 20.0), water: 180_000 })
  inside.breathe(Breath(Point(80.0, 12.0), 80.0))
  while not inside.breaths.is_empty() {
    before = heaviest(inside.glass).water
    inside.tick()
    expect heaviest(inside.glass).water < before + before / 10
  }
}

test "a drip can be chased down the whole glass with right clicks" {
  var inside = Inside(640)
  inside.press(1, :finger, Point(260.0, 30.0))
  for to in [Point(300.0, 90.0), Point(315.0, 60.0)] { inside.drag(1, to) }
  inside.lift(1)
  for _ in 0..21 {
    inside.breathe(Breath(heaviest(inside.glass).at.below(-4.0), 80.0))
    run_for(edit inside, 33)
  }

  expect heaviest(inside.glass).water < 1_000_000
}

type Move = press(Bool, Tip, i8, i8) | drag(Bool, i8, i8) | lift(Bool) | breathe(i8, i8) | wait

test "whatever two fingers and a mouth do, no two beads are left overlapping" (moves: List<Move>) {
  var inside = Inside(64)
  for move in moves {
    match move {
      :press(is_left, tip, x, y) => inside.press(Int(is_left), tip, Point(F64(x), F64(y)))
      :drag(is_left, x, y) => inside.drag(Int(is_left), Point(F64(x), F64(y)))
      :lift(is_left) => inside.lift(Int(is_left))
      :breathe(x, y) => inside.breathe(Breath(Point(F64(x), F64(y)), 90.0))
      :wait => run_for(edit inside, 10)
    }

    beads = inside.glass.beads.all
    for i, bead in beads { expect not beads[..i].any(other => other.touches(bead)) }
  }
}
