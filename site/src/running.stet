// When a bead runs, and which way it goes.
import ./bead { Bead }
import ./noise
import ./pane { Pane }
import ./point { Point }

// Returns how much a bead outweighs the grip of the glass beneath it, which may be negative.
pub fn excess_weight(bead: Bead, pane: Pane) -> Int {
  claim (result > 0) == outweighs_grip(bead, pane)

  bead.water - pane.grip_at(bead.foot())
}

// The glass beneath a bead is one cell below its lower edge. This says so for itself, and doesn't
// call `Bead.foot`, so that a slip there breaks a proof.
pub spec fn outweighs_grip(bead: Bead, pane: Pane) -> Bool {
  bead.water > pane.grip_at(Point { x: bead.at.x, y: bead.at.y + (bead.radius() + 1.0) })
}

// Returns the bead as it is a tick later. This is the only code that moves one.
pub fn slid(bead: Bead, pane: Pane) -> Bead {
  claim result.water == bead.water
  claim if not outweighs_grip(bead, pane) { identical(result, bead) }

  // However heavy it is, it keeps to the top speed, apart from rounding. That needs a bound on its
  // place, and this one is far beyond the glass.
  claim if bead.at.x.abs() <= 10_000.0 and bead.at.y.abs() <= 10_000.0 {
    bead.at.distance_to(result.at) <= 1.300001
  }

  excess = excess_weight(bead, pane)
  if excess <= 0 { return bead }
  speed = min(0.05 + F64(excess) / 170_000.0, 1.3)
  heading = Point(veer(bead, pane), 1.0)
  prove 0.0 < speed <= 1.3
  prove heading.x.abs() <= 4.0
  step = heading * (speed / heading.length())
  prove step.x.abs() <= 6.0 and step.y.abs() <= 2.0
  prove step.x * step.x + step.y * step.y <= 1.6900001
  proof step_is_kept(bead.at, step)
  Bead { ..bead, at: bead.at + step }
}

// Adding a short step to a place rounds it by very little.
proof fn step_is_kept(from: Point, step: Point) {
  require step.x.abs() <= 6.0, step.y.abs() <= 2.0, step.x * step.x + step.y * step.y <= 1.6900001
  claim if from.x.abs() <= 10_000.0 and from.y.abs() <= 10_000.0 {
    from.distance_to(from + step) <= 1.300001
  }
}

// Returns how far a bead goes to the right for each cell that it falls. Uneven grip only makes it
// waver, but a wet track pulls it in. It feels far enough out to find a track, and close enough in
// to keep to the middle of one.
fn veer(bead: Bead, pane: Pane) -> F64 {
  claim result.abs() <= 4.0

  (foot, near, far) = (bead.foot(), Point(2.0, 0.0), Point(bead.radius() + 1.5, 0.0))
  waver = F64(pane.grip_at(foot - near) - pane.grip_at(foot + near)) / 30_000.0
  pull = pane.wetness_at(foot + far) - pane.wetness_at(foot - far)
  waver + 1.4 * pull
}

// Now and then a running bead leaves a droplet behind it, which is why a drip comes to a stop.
pub fn shed(edit bead: Bead, from: Point) -> Bead? {
  claim bead.water + (result?.water else 0) == old bead.water
  claim identical(bead.at, old bead.at)

  if noise.scatter(bead.water, (from.y * 64.0).to_int_clamped()) > 0.13 * (bead.at.y - from.y) {
    return none
  }

  part = 7 + bead.water % 17
  droplet = Bead { at: bead.at, water: bead.water / part }
  gap = bead.radius() + droplet.radius() + 0.5
  bead.water -= droplet.water
  Bead { ..droplet, at: bead.at.toward(from, gap / bead.at.distance_to(from)) }
}
