// One bead of water on the inside of the glass.
import ./point { Point }

// Water is counted in whole units, so that sums of it are exact.
pub type Water = Int where it >= 0

pub data Bead { at: Point, water: Water }

// Past this size, a bead that gains water bulges and doesn't spread.
const largest_radius = 6.5

pub fn Bead.radius(self) -> F64 {
  claim 0.5 <= result <= largest_radius

  min(0.5 + F64(@water).sqrt() / 75.0, largest_radius)
}

// The glass just beneath a bead, which it has to get past in order to run.
pub fn Bead.foot(self) -> Point { @at.below(@radius() + 1.0) }

pub fn Bead.touches(self, other: Bead) -> Bool {
  claim result == (@at.distance_to(other.at) < @radius() + other.radius())

  // Most pairs are far apart, and this rules them out without any square roots.
  if (@at.x - other.at.x).abs() > 2.0 * largest_radius { return false }
  @at.distance_to(other.at) < @radius() + other.radius()
}

// The heavier bead pulls the lighter one in, and stays where it is.
pub fn Bead.merged_with(self, other: Bead) -> Bead {
  proved require other.touches(self)
  claim result.water == @water + other.water
  claim identical(result.at, if @water >= other.water { @at } else { other.at })

  heavier = if @water >= other.water { self } else { other }
  Bead { ..heavier, water: @water + other.water }
}
