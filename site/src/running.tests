type Cell = Int where 0 <= it < 40

// A bead's foot moves down as it grows, so only beads that meet the same grip are compared.
test "against the same grip, dry or wet, more water runs faster until the top speed" (
  at: (Cell, Cell),
  wet_spot: (Cell, Cell),
) {
  var pane = Pane(40)
  _ = pane.wipe(Point(F64(wet_spot.0), F64(wet_spot.1)), 12.0)
  start = Point(F64(at.0), F64(at.1))
  runs = List
    .filled_by(200, i => Bead { at: start, water: 80_000 + 50 * i * i })
    .map(bead => (pane.grip_at(bead.foot()), start.distance_to(slid(bead, pane).at)))
  for i in 1..runs.size {
    ((lighter_grip, lighter_speed), (grip, speed)) = (runs[i - 1], runs[i])
    expect speed < 1.3 + 1e-9
    if grip == lighter_grip { expect speed > lighter_speed or speed.is_near(1.3, 1e-9) }
  }
}
