// What happens inside the car: fingers and breath on the glass, as time passes.
import ./bead { Bead }
import ./beads { Beads, has_bead_at, has_dried_up, has_merged_at }
import ./breath { Breath }
import ./doodle { Doodle, dab_radius }
import ./erasing
import ./finger { Finger, Tip }
import ./frame { Frame }
import ./glass { Glass }
import ./grid { Side }
import ./heart
import ./passenger
import ./point { Point }
import ./rect { Rect }
import ./room { Obstacle }
import ./running { outweighs_grip }
import ./sketch { Part }
import ./stroke { Stroke }
import ./turns { ticks_per_turn }

pub const ticks_per_second = 60

// Fogging is costly, and more of the very same breath at once than this would look no different.
const most_repeats = 3

pub type Inside {
  pub readonly glass: Glass,
  // The fingers that are on the glass, by the ids of their pointers.
  pub readonly fingers: Map<Int, Finger> = Map(),
  pub readonly breaths: List<Breath> = [],
  pub readonly doodles: List<Doodle> = [],
}
  // Nothing that happens in the car erases a ghost, but for taking back its stroke.
  claim every method except [take_back] { @glass.pane.has_the_ghosts_of(old @glass.pane) }

  // Otherwise, mist comes back only as time passes.
  claim every pub method except [tick, take_back] { @still_shows(old self) }

pub fn Inside.new(side: Side) -> Inside { Inside { glass: Glass(side) } }

// This counts the mist, the beads, and what the fingers are pushing along.
pub spec fn Inside.water(self) -> Int {
  @glass.water() + @fingers.values().sum(finger => finger.load)
}

// No ghost has gone, and nowhere is the mist thicker than it was.
pub spec fn Inside.still_shows(self, earlier: Inside) -> Bool {
  (pane, was) = (@glass.pane, earlier.glass.pane)
  pane.has_the_ghosts_of(was) and pane.is_as_clear_as(was)
}

// If that finger is already down, because its lift was never heard, it's lifted first.
pub fn Inside.press(edit self, id: Int, tip: Tip, at: Point, stroke: Int? = none) {
  claim @water() == old @water() and @fingers.has(id)

  @lift(id)
  @fingers[id] = Finger.press(edit @glass, tip, at, stroke: stroke)
}

pub fn Inside.drag(edit self, id: Int, to: Point) {
  claim @water() == old @water() and @fingers.has(id) == old @fingers.has(id)

  if edit @fingers.get(id) is some(finger) { finger.drag(edit @glass, to) }
}

pub fn Inside.lift(edit self, id: Int) {
  claim @water() == old @water() and not @fingers.has(id)

  var finger = @fingers.swap_remove(id) else return
  finger.lift(edit @glass)
}

// Takes a finger off the glass as it leaves the picture.
pub fn Inside.slip_off(edit self, id: Int) {
  claim @water() == old @water() and not @fingers.has(id)

  var finger = @fingers.swap_remove(id) else return
  finger.slip_off(edit @glass)
}

// The stroke's finger has to have been lifted.
pub fn Inside.take_back(edit self, stroke: Int) {
  claim erasing.erase.calls.size == 1
  claim before erasing.erase(_, erased) { erased == stroke }

  erasing.erase(edit @glass, stroke)
}

// Draws the parts of a stroke again, with a finger that goes just as the first one did.
pub fn Inside.redraw(edit self, parts: [Part]) {
  claim @water() == old @water()

  for part in parts {
    var finger = Finger.press(edit @glass, part.tip, part.moves[0], stroke: part.stroke)
    for to in part.moves[1..] {
      invariant @water() + finger.load == old @water()

      finger.drag(edit @glass, to)
    }

    if part.ends_at_edge { finger.slip_off(edit @glass) } else { finger.lift(edit @glass) }
  }
}

// Leaves the oil of some strokes without clearing any mist, as if they had been drawn long ago.
pub fn Inside.leave_ghosts(edit self, strokes: [Stroke]) {
  claim @glass.pane.mist == old @glass.pane.mist

  for stroke in strokes {
    for point in stroke.dabs() { @glass.leave_ghost(point, stroke.radius) }
  }
}

pub fn Inside.hide_doodles(edit self, frame: Frame) {
  claim identical(@glass, old @glass)

  @doodles = passenger.doodles(frame)
}

spec fn Inside.hidden_dabs(self) -> Int { @doodles.sum(doodle => doodle.hidden.size) }

// Leaves the oil of each doodle that a breath is going to reach all of.
pub fn Inside.bring_out_doodles(edit self, breath: Breath, frame: Frame) {
  spec earlier = (old @glass.history).marks()

  // Each dab is in a rectangle that's clear of every touch of the visitor's fingers.
  claim before Glass.leave_doodle(_, dab, _) {
    any area: Rect {
      not area.leaves_out(dab) and every mark in earlier {
        not mark.is_by_visitor() or Obstacle.disc(mark.center, mark.radius).is_clear_of(area)
      }
    }
  }

  // Every dab that stops being hidden goes on the glass.
  claim Glass.leave_doodle.calls.size == old @hidden_dabs() - @hidden_dabs()
  claim identical(@glass.beads, old @glass.beads) and identical(@fingers, old @fingers)

  if @doodles.all(doodle => doodle.hidden.is_empty()) { return }
  touches = @glass.history.marks()
    .filter(mark => mark.is_by_visitor())
    .map(mark => Obstacle.disc(mark.center, mark.radius))
  for i in 0..@doodles.size {
    // A usual place stays empty, since its doodle may yet come out there after a Take back.
    taken = @doodles.flat_map(doodle => [doodle.usual, doodle.area]) + [heart.area()]
    reserved = taken.map(core => Obstacle { core })
    for dab in @doodles[i].come_out(breath, frame, touches, reserved) {
      @glass.leave_doodle(dab, dab_radius)
    }
  }
}

pub fn Inside.breathe(edit self, breath: Breath) {
  proved require breath.is_new()

  // No breath goes unanswered, and none cuts another short.
  claim identical(@breaths.last(), some(breath)) or any other in @breaths {
    other.center == breath.center and other.reach == breath.reach
  }

  claim every earlier in old @breaths {
    any other in @breaths { identical(other, earlier) }
  }

  repeats = @breaths.count(other => other.center == breath.center and other.reach == breath.reach)
  if repeats < most_repeats { @breaths.push(breath) }
}

// The bead is still in its place, unless it has merged or dried up there.
spec fn Inside.has_held(self, bead: Bead) -> Bool {
  has_bead_at(@glass.beads.all, bead.at) or has_merged_at(bead.at) or has_dried_up(bead)
}

pub fn Inside.tick(edit self) {
  // A bead runs only once it outweighs its grip.
  claim if old @breaths.is_empty() {
    every bead in old @glass.beads.all { @has_held(bead) or outweighs_grip(bead, old @glass.pane) }
  }

  // A breath may feed it first, and then it's weighed with what it has gained.
  claim every bead in old @glass.beads.all {
    @has_held(bead)
      or any Beads.take_runners(_, pane) returned runners {
        any fed in runners { identical(fed.at, bead.at) and outweighs_grip(fed, pane) }
      }
  }

  // Time takes no water from a finger.
  claim identical(@fingers, old @fingers)

  for edit breath in @breaths {
    invariant every bead in old @glass.beads.all { @glass.beads.has_kept_or_fed(bead) }

    breath.spread(edit @glass)
  }

  @breaths.retain(breath => not breath.is_spent())
  _ = @glass.run_beads()
  @air()
  @glass.history.tick()
}

fn Inside.air(edit self) {
  claim every bead in old @glass.beads.all { @has_held(bead) }

  first_row = @glass.history.now % ticks_per_turn
  if first_row == 0 { @glass.beads.evaporate() }
  for row in first_row..@glass.pane.side by ticks_per_turn {
    @glass.pane.air_row(row, @glass.history.now / ticks_per_turn)
  }
}
