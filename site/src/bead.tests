test "a bead spreads with its water up to a limit, and its foot is one cell below its edge" {
  (water, radius, foot_y) = each((0, 0.5, 21.5), (22_500, 2.5, 23.5), (9_000_000, 6.5, 27.5))
  bead = Bead { at: Point(7.0, 20.0), water }
  expect bead.radius() == radius and bead.foot() == Point(7.0, foot_y)
}
