// Everything that's on the inside of the windshield: the misted pane, the beads on it, and what
// has touched it.
import ./bead { Bead, Water }
import ./beads { Beads }
import ./grid { Side, patch_around }
import ./history { Cause, History, Mark }
import ./pane { Pane }
import ./point { Point }
import ./running { outweighs_grip }

// A drip's track is this much of its own width.
pub const track_share = 0.5

pub data Glass { pane: Pane, beads: Beads, history: History }

pub fn Glass.new(side: Side) -> Glass {
  Glass { pane: Pane(side), beads: Beads(), history: History() }
}

pub spec fn Glass.water(self) -> Int { @pane.water() + @beads.water() }

// The latest mark in its history is this one.
spec fn Glass.has_noted(self, cause: Cause, center: Point, radius: F64) -> Bool {
  patch = patch_around(center, radius, @pane.side)
  identical(
    @history.marks().last(),
    some(Mark { cause, center, radius, patch, tick: @history.now }),
  )
}

// Rubs a disc with a fingertip, and returns the water of the mist and beads that were there.
pub fn Glass.rub(edit self, center: Point, radius: F64, stroke: Int?) -> Water {
  claim @water() + result == old @water()
  claim @has_noted(:finger(stroke), center, radius)

  @note(:finger(stroke), center, radius)
  @pane.smear(center, radius)
  mist = @pane.wipe(center, radius)
  mist + @beads.pick_up(center, radius - 0.5)
}

pub fn Glass.leave_ghost(edit self, center: Point, radius: F64) {
  claim @has_noted(:ghost, center, radius)

  @note(:ghost, center, radius)
  @pane.smear(center, radius)
}

pub fn Glass.leave_doodle(edit self, center: Point, radius: F64) {
  claim @has_noted(:doodle, center, radius)

  @note(:doodle, center, radius)
  @pane.smear(center, radius, age: @history.now)
  @pane.shed_breath(center, radius)
}

pub fn Glass.fog(edit self, center: Point, radius: F64) {
  @note(:breath, center, radius)
  @pane.fog(center, radius)
}

fn Glass.note(edit self, cause: Cause, center: Point, radius: F64) {
  @history.add(cause, center, radius, patch_around(center, radius, @pane.side))
}

// Lets the heavy beads run for a tick, and returns the water that ran off the bottom.
pub fn Glass.run_beads(edit self) -> Water {
  claim @water() + result == old @water()

  // A bead that the glass holds stays as it is while others run, unless one runs into it.
  claim every bead in old @beads.all { outweighs_grip(bead, old @pane) or @beads.has_kept(bead) }

  // While the glass can hold every bead, nothing in the picture changes.
  claim if every bead in old @beads.all { not outweighs_grip(bead, old @pane) } {
    identical(self, old self)
  }

  var drained: Water = 0
  runners = @beads.take_runners(@pane)
  spec held = @beads.all
  for i, bead in runners {
    invariant @water() + drained + runners[i..].sum(runner => runner.water) == old @water()
    invariant every other in held { @beads.has_kept(other) }

    drained += @run(bead)
  }

  drained
}

// Moves a bead on, gathering the mist in its way. Returns its water if it has left the glass.
fn Glass.run(edit self, bead: Bead) -> Water {
  claim @water() + result == old @water() + bead.water
  claim every other in old @beads.all { @beads.has_kept(other) }

  var moved = running.slid(bead, @pane)
  if moved.at.y - moved.radius() > F64(@pane.side) { return moved.water }
  track_radius = track_share * moved.radius()
  moved.water += @pane.wipe(moved.at, track_radius)
  if running.shed(edit moved, bead.at) is some(droplet) { @beads.add(droplet) }
  @beads.add(moved)

  // If it has run into a heavier bead, it goes on from where that one was.
  merged = @beads.all.last() else panic("a bead was just added")
  (from, to) = (@pane.cell_at(bead.at), @pane.cell_at(merged.at))
  if from != to { @note(:drip(from, to), moved.at, track_radius) }
  0
}
