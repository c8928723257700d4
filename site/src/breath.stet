// One breath, which spreads over the glass from where it lands.
import ./glass { Glass }
import ./point { Point }

const lifetime_ticks = 96

// Within this share of its reach, a breath fogs even clear glass as thickly as it can be.
const full_share = 0.65

pub type Breath { pub readonly center: Point, pub readonly reach: F64, age: Int = 0 }

pub fn Breath.new(center: Point, reach: F64) -> Breath { Breath { center, reach } }

pub spec fn Breath.is_new(self) -> Bool { @age == 0 }

pub fn Breath.is_spent(self) -> Bool { @age >= lifetime_ticks }

// Goes from 0 to 1 as the breath is let out.
pub fn Breath.progress(self) -> F64 { F64(@age) / F64(lifetime_ticks) }

// It spreads quickly at first, and then slows.
fn Breath.radius(self) -> F64 { @reach * @progress() * (2.0 - @progress()) }

pub fn Breath.spread(edit self, edit glass: Glass) {
  claim every bead in old glass.beads.all { glass.beads.has_kept_or_fed(bead) }

  // Water never compounds. What a moment's breath adds has a limit, however heavy the beads are.
  claim glass.beads.water() <= old glass.beads.water() + 20_000 * old glass.beads.all.size

  earlier_radius = @radius()
  @age += 1
  glass.fog(@center, @radius())
  if @is_spent() {
    glass.history.forget_drips(@center, full_share * @reach, lifetime_ticks)
  }

  // A still bead is fed as the edge of the breath passes it.
  glass.beads.feed(glass.pane, @center, earlier_radius, @radius())
}
