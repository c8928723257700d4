// Everything that's on the inside of the windshield: the misted pane, and the beads on it.
import ./bead { Bead, Water }
import ./beads { Beads }
import ./pane { Pane, Side }
import ./point { Point }
import ./running { outweighs_grip }

pub data Glass { pane: Pane, beads: Beads }

pub fn Glass.new(side: Side) -> Glass { Glass { pane: Pane(side), beads: Beads() } }

pub spec fn Glass.water(self) -> Int { @pane.water() + @beads.water() }

// Rubs a disc with a fingertip, and returns the water of the mist and beads that were there.
pub fn Glass.rub(edit self, center: Point, radius: F64) -> Water {
  claim @water() + result == old @water()

  @pane.smear(center, radius)
  mist = @pane.wipe(center, radius)
  mist + @beads.pick_up(center, radius - 0.5)
}

// Lets the heavy beads run for a tick, and returns the water that ran off the bottom.
pub fn Glass.run_beads(edit self) -> Water {
  claim @water() + result == old @water()

  // A bead that the glass holds stays as it is while others run, unless one runs into it.
  claim every bead in old @beads.all { outweighs_grip(bead, old @pane) or @beads.has_kept(bead) }

  // While the glass can hold every bead, nothing in the picture changes.
  claim if every bead in old @beads.all { not outweighs_grip(bead, old @pane) } {
    identical(self, old self)
  }

  var drained: Water = 0
  runners = @beads.take_runners(@pane)
  spec held = @beads.all
  for i, bead in runners {
    invariant @water() + drained + runners[i..].sum(runner => runner.water) == old @water()
    invariant every other in held { @beads.has_kept(other) }

    drained += @run(bead)
  }

  drained
}

// Moves a bead on, gathering the mist in its way. Returns its water if it has left the glass.
fn Glass.run(edit self, bead: Bead) -> Water {
  claim @water() + result == old @water() + bead.water
  claim every other in old @beads.all { @beads.has_kept(other) }

  var moved = running.slid(bead, @pane)
  if moved.at.y - moved.radius() > F64(@pane.side) { return moved.water }
  moved.water += @pane.wipe(moved.at, 0.5 * moved.radius())
  if running.shed(edit moved, bead.at) is some(droplet) { @beads.add(droplet) }
  @beads.add(moved)
  0
}
