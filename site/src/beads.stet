// All the beads on the glass, and how they merge.
import ./bead { Bead, Water }
import ./history { Mark }
import ./pane { Pane }
import ./point { Point }
import ./running { excess_weight, outweighs_grip }

pub type Beads { pub readonly all: List<Bead> }
  // Only `add` puts a bead in a new place. So breath, drying and picking up never move one.
  claim every method except [add] {
    every after in @all { has_bead_at(old @all, after.at) }
  }

pub fn Beads.new() -> Beads { Beads { all: [] } }

pub spec fn Beads.water(self) -> Int { @all.sum(bead => bead.water) }

pub spec fn has_bead_at(beads: [Bead], at: Point) -> Bool {
  any bead in beads { identical(bead.at, at) }
}

// Whether a bead at this place has merged with another, since the claimed call began.
pub spec fn has_merged_at(at: Point) -> Bool {
  any Bead.merged_with(one, other) returned _ { identical(one.at, at) or identical(other.at, at) }
}

// The bead is still there with the same water, unless it has merged.
pub spec fn Beads.has_kept(self, bead: Bead) -> Bool {
  (any after in @all { identical(after, bead) }) or has_merged_at(bead.at)
}

// The bead is still there with at least as much water, unless it has merged.
pub spec fn Beads.has_kept_or_fed(self, bead: Bead) -> Bool {
  (any after in @all { identical(after.at, bead.at) and after.water >= bead.water })
    or has_merged_at(bead.at)
}

// Whether drying has taken as much from each bead as this one had.
pub spec fn has_dried_up(bead: Bead) -> Bool {
  any loss_to_drying(_) returned loss { bead.water <= loss }
}

// `stages` has a bead as it lands, and again after it has swallowed each of the others in turn. It
// swallows only what it's touching, and the two end up where the heavier was.
spec fn is_chain_of_merges(stages: [Bead], swallowed: [Bead]) -> Bool {
  stages.size == swallowed.size + 1 and every i, other in swallowed {
    other.touches(stages[i])
      and stages[i + 1].water == stages[i].water + other.water
      and identical(
        stages[i + 1].at,
        if stages[i].water >= other.water { stages[i].at } else { other.at },
      )
  }
}

// Puts a bead on the glass, where it merges with any that it touches. It grows as it does so, and
// may then reach others.
pub fn Beads.add(edit self, bead: Bead) {
  claim @water() == old @water() + bead.water

  // The new bead comes last, and is left touching no other.
  claim @all.last() is some(last) and every i in 0..@all.size - 1 { not @all[i].touches(last) }

  // It holds exactly the sum of the beads that merged, and every other bead is just as it was.
  claim @all.last() is some(last) and any swallowed: List<Bead> {
    last.water == bead.water + swallowed.sum(other => other.water)
      and is_permutation(old @all, @all[..@all.size - 1] + swallowed)
      and any stages: List<Bead> {
        is_chain_of_merges(stages + [last], swallowed) and identical((stages + [last])[0], bead)
      }
  }

  // Merging never shifts a bead to a place where there was none.
  claim every after in @all {
    identical(after.at, bead.at) or has_bead_at(old @all, after.at)
  }

  claim @has_kept(bead) and every other in old @all { @has_kept(other) }

  var merged = bead
  spec var stages: List<Bead> = []
  spec var swallowed: List<Bead> = []
  while @all.find_where(other => other.touches(merged)) is some(index) {
    invariant @water() + merged.water == old @water() + bead.water
    invariant merged.water == bead.water + swallowed.sum(other => other.water)
    invariant is_permutation(old @all, @all + swallowed)
    invariant is_chain_of_merges(stages + [merged], swallowed)
      and identical((stages + [merged])[0], bead)

    spec stages = stages + [merged]
    spec swallowed = swallowed + [@all[index]]
    merged = merged.merged_with(@all.swap_remove(index))
  }

  @all.push(merged)
}

spec fn outside_circle(beads: [Bead], center: Point, radius: F64) -> [Bead] {
  beads.filter(bead => not (bead.at.distance_to(center) < radius))
}

// Removes the beads whose centers are within a circle, and returns their water.
pub fn Beads.pick_up(edit self, center: Point, radius: F64) -> Water {
  claim @water() + result == old @water()
  claim is_permutation(@all, outside_circle(old @all, center, radius))

  var water: Water = 0
  while @all.find_where(bead => bead.at.distance_to(center) < radius) is some(index) {
    invariant @water() + water == old @water()
    invariant is_permutation(
      outside_circle(@all, center, radius),
      outside_circle(old @all, center, radius),
    )

    water += @all.swap_remove(index).water
  }

  water
}

// Some part of the bead is on one of these marks, or within a cell of its edge.
pub spec fn lies_along(bead: Bead, marks: [Mark]) -> Bool {
  any mark in marks {
    bead.at.distance_to(mark.center) < mark.radius + (bead.radius() + 1.0)
  }
}

// Removes and returns just the beads that lie along these marks.
pub fn Beads.take_along(edit self, marks: [Mark]) -> List<Bead> {
  claim identical(@all, (old @all).filter(bead => not lies_along(bead, marks)))

  var taken = List<Bead>(), others = List<Bead>()
  for bead in @all {
    reach = bead.radius() + 1.0
    is_along = marks.any(mark => bead.at.distance_to(mark.center) < mark.radius + reach)
    if is_along { taken.push(bead) } else { others.push(bead) }
  }

  @all = others
  taken
}

// Removes and returns just the beads that outweigh their grip.
pub fn Beads.take_runners(edit self, pane: Pane) -> List<Bead> {
  claim identical(result, (old @all).filter(bead => outweighs_grip(bead, pane)))
  claim identical(@all, (old @all).filter(bead => not outweighs_grip(bead, pane)))
  claim @water() + result.sum(bead => bead.water) == old @water()

  var runners = List<Bead>(), held = List<Bead>()
  for bead in @all {
    if excess_weight(bead, pane) > 0 { runners.push(bead) } else { held.push(bead) }
  }

  @all = held
  runners
}

// Condenses breath on the still beads in a ring. They may then touch, or be heavy enough to run.
// A running bead gains nothing, since it could keep pace with the ring and be fed at every tick.
pub fn Beads.feed(edit self, pane: Pane, center: Point, inner: F64, outer: F64) {
  // Each of them gains a quarter, however small it is, and no water is lost.
  spec in_ring = (old @all).filter(
    bead => inner <= bead.at.distance_to(center) < outer and not outweighs_grip(bead, pane)
  )
  claim @water() == old @water() + in_ring.sum(bead => bead.water / 4)
  claim every bead in old @all { @has_kept_or_fed(bead) }

  fed = @all.filter(bead => is_still_in_ring(bead, pane, center, inner, outer))
  @all.retain(bead => not is_still_in_ring(bead, pane, center, inner, outer))
  spec unfed = @all
  for i, bead in fed {
    invariant @water() + fed[i..].sum(waiting => waiting.water)
      == old @water() + fed[..i].sum(done => done.water / 4)
    invariant every other in unfed { @has_kept_or_fed(other) }
    invariant every j in 0..i { @has_kept_or_fed(fed[j]) }

    @add(Bead { ..bead, water: bead.water + bead.water / 4 })
  }
}

fn is_still_in_ring(bead: Bead, pane: Pane, center: Point, inner: F64, outer: F64) -> Bool {
  inner <= bead.at.distance_to(center) < outer and excess_weight(bead, pane) <= 0
}

// Takes a little water from each bead, and removes those that have dried up.
pub fn Beads.evaporate(edit self) {
  spec lost = 12 + max((old @all).size - 800, 0)
  claim identical(
    @all.map(bead => (bead.at, bead.water + lost)),
    (old @all).filter(bead => bead.water > lost).map(bead => (bead.at, bead.water)),
  )

  claim every bead in old @all { has_bead_at(@all, bead.at) or has_dried_up(bead) }

  loss = loss_to_drying(@all.size)
  @all.retain(bead => bead.water > loss)
  for edit bead in @all { bead.water -= loss }
}

// A crowd of beads dries faster, which keeps their number down however long someone scribbles.
fn loss_to_drying(bead_count: Size) -> Int { 12 + max(bead_count - 800, 0) }
