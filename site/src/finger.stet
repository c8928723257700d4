// A finger on the glass. It clears the mist, pushes that water along, and loses it again as beads:
// small ones along the edges of its stroke, and heavy ones at the low points.
import ./bead { Bead, Water }
import ./glass { Glass }
import ./noise
import ./point { Point }

pub table Tip   | label: Str      | radius: F64 {
  little_finger | "Little finger" | 4.0
  finger        | "Finger"        | 8.0
  palm          | "Palm"          | 26.0
}

// The finger works on the glass each time it has moved this far.
const stride = 1.5

// It leaves a bead on an edge of its stroke about once in this many strides.
const strides_to_a_bead = 3.0

// It has to come down at least this far for a turn upward to count as a low point.
const least_dip = 5.0

const downward = Point(0.0, 1.0)

pub type Finger {
  pub readonly tip: Tip,
  pub readonly at: Point,
  // The number of the stroke that it's drawing, if it's the visitor's.
  stroke: Int?,
  // The water that it's pushing along.
  pub readonly load: Water = 0,
  // How far it has come down since it last went up.
  dip: F64 = 0.0,
}

pub fn Finger.press(edit glass: Glass, tip: Tip, at: Point, stroke: Int? = none) -> Finger {
  claim glass.water() + result.load == old glass.water()

  Finger { tip, at, stroke, load: glass.rub(at, tip.radius, stroke) }
}

pub fn Finger.drag(edit self, edit glass: Glass, to: Point) {
  claim glass.water() + @load == old glass.water() + old @load

  distance = @at.distance_to(to)
  heading = (to - @at) / distance
  for _ in 0..(distance / stride).to_int_clamped() { @take_stride(edit glass, heading) }
}

// All the water that's left stays under the place where the finger lifts.
pub fn Finger.lift(edit self, edit glass: Glass) {
  claim glass.water() == old glass.water() + old @load and @load == 0

  @leave(edit glass, downward, @load)
}

// At the picture's edge, the water stays right where the finger is, since lower down may be off the
// glass.
pub fn Finger.slip_off(edit self, edit glass: Glass) {
  claim glass.water() == old glass.water() + old @load and @load == 0

  @leave(edit glass, Point(0.0, 0.0), @load)
}

fn Finger.take_stride(edit self, edit glass: Glass, heading: Point) {
  claim glass.water() + @load == old glass.water() + old @load

  is_at_low_point = heading.y < 0.0 and @dip >= least_dip
  if is_at_low_point { @leave(edit glass, downward, @load) }
  @dip = if heading.y < 0.0 { 0.0 } else { @dip + heading.y * stride }
  @at = @at + heading * stride
  @load += glass.rub(@at, @tip.radius, @stroke)
  @spill(edit glass, heading)
}

// Some water is always escaping round the sides of the finger, mostly by the lower one. If the
// load has grown too large to push, most of it goes at once.
fn Finger.spill(edit self, edit glass: Glass, heading: Point) {
  claim glass.water() + @load == old glass.water() + old @load

  lower_side = if heading.x >= 0.0 {
    Point(-heading.y, heading.x)
  } else {
    Point(heading.y, -heading.x)
  }

  luck = noise.scatter(@load, 1) * strides_to_a_bead
  if @load > @capacity(heading) {
    @leave(edit glass, lower_side, @load - @load / (2 + @load % 5))
  } else if luck < 0.6 {
    @leave(edit glass, lower_side, @load / (14 + @load % 60))
  } else if luck < 1.0 {
    @leave(edit glass, lower_side * -1.0, @load / (40 + @load % 120))
  }
}

// A finger can push more water downhill, where it runs ahead, than across or up.
fn Finger.capacity(self, heading: Point) -> Int {
  (105_000.0 + 3000.0 * @tip.radius + 90_000.0 * max(heading.y, 0.0)).to_int_clamped()
}

// Leaves some of the load as a bead, just out of the finger's reach on one side if it's given one.
fn Finger.leave(edit self, edit glass: Glass, side: Point, water: Water) {
  proved require water <= @load
  claim glass.water() == old glass.water() + water and @load == old @load - water

  if water == 0 { return }
  @load -= water
  glass.beads.add(Bead { at: @at + side * (@tip.radius + 0.2), water })
}
