fn in_a_row(places_and_water: [(F64, Water)]) -> Beads {
  var beads = Beads()
  for (x, water) in places_and_water { beads.add(Bead { at: Point(x, 0.0), water }) }
  beads
}

fn contents(beads: Beads) -> List<(F64, Int)> {
  beads.all.map(bead => (bead.at.x, Int(bead.water)))
}

test "beads that don't touch stay apart" {
  expect contents(in_a_row([(0.0, 5625), (3.1, 5625)])) == [(0.0, 5625), (3.1, 5625)]
}

test "beads that touch become one, where the heavier was, whichever came first" {
  expect contents(in_a_row([(0.0, 5625), (2.9, 5627)])) == [(2.9, 11_252)]
  expect contents(in_a_row([(2.9, 5627), (0.0, 5625)])) == [(2.9, 11_252)]
}

test "equal beads in the very same place merge" {
  expect contents(in_a_row([(1.0, 7), (1.0, 7)])) == [(1.0, 14)]
}

test "a merged bead swallows a neighbor that neither half could reach" {
  expect contents(in_a_row([(0.0, 22_500), (3.5, 101), (-1.0, 22_000)])) == [(0.0, 44_601)]
}

test "a chain of merges leaves the beads on either side of it as they were" {
  beads = in_a_row([(-9.0, 7), (0.0, 22_500), (9.0, 30), (3.5, 101), (-1.0, 22_000)])
  expect contents(beads).sorted_by(bead => bead.1) == [(-9.0, 7), (9.0, 30), (0.0, 44_601)]
}

test "picking up takes only the beads within reach" {
  var beads = in_a_row([(0.0, 100), (5.0, 20), (10.0, 3)])
  picked = beads.pick_up(Point(2.0, 0.0), 4.0)
  expect picked == 120 and contents(beads) == [(10.0, 3)]
}

test "however beads land, none overlap and no water is lost" (drops: List<(u8, u16)>) {
  beads = in_a_row(drops.map(((x, water)) => (F64(x) / 4.0, Water(water))))
  expect beads.all.sum(bead => Int(bead.water)) == drops.sum(drop => Int(drop.1))
  for i, bead in beads.all { expect not beads.all[..i].any(other => other.touches(bead)) }
}

test "the water of a whole windshield in one bead doesn't reach across the picture" {
  expect in_a_row([(0.0, 50_000_000), (8.0, 100)]).all.size == 2
}

test "breath adds a quarter to each bead in its ring, however small, and moves none" {
  var beads = in_a_row([(5.0, 400), (10.0, 3), (15.0, 400), (22.0, 20_000), (30.0, 400)])
  beads.feed(Pane(40), Point(0.0, 0.0), 10.0, 30.0)
  expect beads.all.sorted_by(bead => bead.at.x.to_int_clamped())
    == in_a_row([(5.0, 400), (10.0, 3), (15.0, 500), (22.0, 25_000), (30.0, 400)]).all
}

test "breath passes over a bead that's running" {
  var beads = in_a_row([(10.0, 400), (20.0, 80_000)])
  beads.feed(Pane(40), Point(0.0, 0.0), 0.0, 30.0)
  expect contents(beads) == [(20.0, 80_000), (10.0, 500)]
}

test "beads that breath swells until they touch become one, with all that both have gained" {
  var beads = in_a_row([(0.0, 20_000), (5.0, 22_000)])
  expect beads.all.size == 2
  beads.feed(Pane(40), Point(0.0, 0.0), 0.0, 10.0)
  expect contents(beads) == [(5.0, 52_500)]
}

test "beads dry up where they are, and a crowd of them dries faster" {
  var few = in_a_row([(0.0, 12), (5.0, 100)])
  few.evaporate()
  expect contents(few) == [(5.0, 88)]

  var crowd = in_a_row(List.filled_by(900, i => (5.0 * F64(i), Water(200))))
  crowd.evaporate()
  expect contents(crowd) == List.filled_by(900, i => (5.0 * F64(i), 88))
}
