import ./inside { heaviest }

const start = Point(40.0, 10.0)

fn with_bead(at: Point, water: Water) -> Glass {
  var glass = Glass(80)
  glass.beads.add(Bead { at, water })
  glass
}

fn run_beads_for(edit glass: Glass, ticks: Int) -> Int {
  var drained = 0
  for _ in 0..ticks { drained += glass.run_beads() }
  drained
}

test "a bead stays put until one more unit of water outweighs the grip" {
  at = Point(each(5.0, 22.5, 40.0, 71.0), each(3.0, 30.0))
  pane = Pane(80)
  var water: Water = 1
  while water <= pane.grip_at(Bead { at, water }.foot()) { water += 1 }

  var held = with_bead(at, water - 1), heavy = with_bead(at, water)
  _ = run_beads_for(edit held, 100)
  _ = run_beads_for(edit heavy, 1)
  expect held == with_bead(at, water - 1)
  expect heaviest(heavy).at.y > at.y
}

test "a light bead stays put while a heavy one runs past" {
  var glass = with_bead(start, 120_000)
  light = Bead { at: Point(10.0, 20.0), water: 30_000 }
  glass.beads.add(light)
  _ = run_beads_for(edit glass, 60)
  expect glass.beads.all.has(light) and heaviest(glass).at.y > 30.0
}

test "a bead that dry glass would hold runs on wet glass, and stops where that ends" {
  var dry = with_bead(start, 43_000), wet = with_bead(start, 43_000)
  _ = wet.pane.wipe(start.below(10.0), 20.0)
  _ = run_beads_for(edit dry, 600)
  _ = run_beads_for(edit wet, 600)
  expect heaviest(dry).at == start
  expect start.y + 2.0 < heaviest(wet).at.y < 40.0
}

// The bead's center is in row 10, and its lower edge in row 13.
test "only the glass just under a bead's lower edge decides whether it runs" {
  beneath = Point(40.5, 14.5)
  wet_spot =
    each(beneath, Point(40.5, 10.5), Point(40.5, 5.5), Point(40.5, 17.5), Point(43.5, 14.5))
  var glass = with_bead(start, 43_000)
  _ = glass.pane.wipe(wet_spot, 1.2)
  _ = run_beads_for(edit glass, 1)
  expect (heaviest(glass).at != start) == (wet_spot == beneath)
}

test "a drip veers into a wet track on either side, and follows it" {
  track_x = start.x + each(-6.0, 6.0)
  var glass = with_bead(start, 110_000)
  for y in 0..80 { _ = glass.pane.wipe(Point(track_x, F64(y)), 2.5) }

  while heaviest(glass).at.y < 60.0 {
    _ = run_beads_for(edit glass, 1)
    at = heaviest(glass).at
    expect at.y < 25.0 or (at.x - track_x).abs() < 2.0
  }
}

test "a drip clears a track through every row, leaves droplets, and runs off the bottom" {
  var glass = with_bead(start, 200_000)
  drained = run_beads_for(edit glass, 600)
  for row in 10..80 { expect glass.pane.mist[row * 80..(row + 1) * 80].has(0) }

  expect drained > 70_000 and glass.beads.all.size >= 3
}
