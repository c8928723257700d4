// Everything that's on the inside of the windshield: the misted pane, the beads on it, and what
// has touched it.
import ./bead { Bead, Water }
import ./beads { Beads }
import ./history { Cause, History }
import ./pane { Pane, Side, patch_around }
import ./point { Point }
import ./running { outweighs_grip }
import ./stencil { Stencil }
import ./strip { Strip }

pub data Glass { pane: Pane, beads: Beads, history: History }

pub fn Glass.new(side: Side) -> Glass {
  Glass { pane: Pane(side), beads: Beads(), history: History() }
}

pub spec fn Glass.water(self) -> Int { @pane.water() + @beads.water() }

// Rubs a disc with a fingertip, and returns the water of the mist and beads that were there.
pub fn Glass.rub(edit self, center: Point, radius: F64, stroke: Int?) -> Water {
  claim @water() + result == old @water()

  @note(:finger(stroke), center, radius)
  @pane.smear(center, radius)
  mist = @pane.wipe(center, radius)
  mist + @beads.pick_up(center, radius - 0.5)
}

pub fn Glass.leave_ghost(edit self, center: Point, radius: F64) {
  @note(:ghost, center, radius)
  @pane.smear(center, radius)
}

pub fn Glass.fog(edit self, center: Point, radius: F64) {
  @note(:breath, center, radius)
  @pane.fog(center, radius)
}

fn Glass.note(edit self, cause: Cause, center: Point, radius: F64) {
  @history.add(cause, center, radius, patch_around(center, radius, @pane.side))
}

// Leaves the glass under one of the visitor's strokes as it would be if that had never been drawn.
pub fn Glass.take_back(edit self, stroke: Int) {
  var stencil = Stencil(@pane.side)
  for mark in @history.marks() {
    if mark.is_of(stroke) { stencil.add(mark.center, mark.radius) }
  }

  @history.forget(stroke)
  @work_out_again(stencil)
}

// Going a tile at a time saves trying every mark on every row.
fn Glass.work_out_again(edit self, stencil: Stencil) {
  marks = @history.marks()
  for tile in stencil.tiles() {
    runs = stencil.runs_in(tile)
    if runs.is_empty() { continue }
    near = marks.filter(mark => mark.patch.overlaps(tile))
    for run in runs { @pane.restore(Strip.after(near, run, @history.now)) }
  }
}

// Lets the heavy beads run for a tick, and returns the water that ran off the bottom.
pub fn Glass.run_beads(edit self) -> Water {
  claim @water() + result == old @water()

  // A bead that the glass holds stays as it is while others run, unless one runs into it.
  claim every bead in old @beads.all { outweighs_grip(bead, old @pane) or @beads.has_kept(bead) }

  // While the glass can hold every bead, nothing in the picture changes.
  claim if every bead in old @beads.all { not outweighs_grip(bead, old @pane) } {
    identical(self, old self)
  }

  var drained: Water = 0
  runners = @beads.take_runners(@pane)
  spec held = @beads.all
  for i, bead in runners {
    invariant @water() + drained + runners[i..].sum(runner => runner.water) == old @water()
    invariant every other in held { @beads.has_kept(other) }

    drained += @run(bead)
  }

  drained
}

// Moves a bead on, gathering the mist in its way. Returns its water if it has left the glass.
fn Glass.run(edit self, bead: Bead) -> Water {
  claim @water() + result == old @water() + bead.water
  claim every other in old @beads.all { @beads.has_kept(other) }

  var moved = running.slid(bead, @pane)
  if moved.at.y - moved.radius() > F64(@pane.side) { return moved.water }
  moved.water += @pane.wipe(moved.at, 0.5 * moved.radius())
  if running.shed(edit moved, bead.at) is some(droplet) { @beads.add(droplet) }
  @beads.add(moved)
  0
}
