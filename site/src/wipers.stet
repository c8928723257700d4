// The wipers' motor, and where their blades are.
import math { tau }

import ./frame { Frame }
import ./point { Point }

// A sweep is out and back. Wipers that are switched off still finish the sweep that they're in.
pub table Speed | label: Str | ticks_per_sweep: F64 | ticks_of_rest: Int {
  off           | "Off"      | 120.0                | 0
  slow          | "Slow"     | 120.0                | 170
  fast          | "Fast"     | 66.0                 | 0
}

// In radians, up from where the blades lie parked, pointing right.
const widest_angle = 2.05

pub type Wipers {
  pub speed: Speed = :off,
  // How much of this sweep is done. It's 0 while they're parked.
  progress: F64 = 0.0,
  ticks_to_wait: Int = 0,
}

pub fn Wipers.new() -> Wipers { Wipers {} }

pub fn Wipers.tick(edit self) {
  @ticks_to_wait = (@ticks_to_wait - 1).clamp(0, @speed.ticks_of_rest)
  if @is_parked() and (@speed == :off or @ticks_to_wait > 0) { return }
  @progress += 1.0 / @speed.ticks_per_sweep
  if @progress >= 1.0 { (@progress, @ticks_to_wait) = (0.0, @speed.ticks_of_rest) }
}

pub fn Wipers.is_parked(self) -> Bool { @progress == 0.0 }

// How fast the blades are moving, from 0 at either end of their arc to 1 in the middle.
pub fn Wipers.pace(self) -> F64 { (tau * @progress).sin().abs() }

pub fn Wipers.blades(self, frame: Frame) -> List<Blade> {
  angle = widest_angle * (1.0 - (tau * @progress).cos()) / 2.0
  direction = Point(angle.cos(), -angle.sin())
  [0.2, 0.58].map(across => Blade {
    pivot: frame.at(across, 1.0).below(14.0),
    direction,
    length: 0.93 * frame.height,
  })
}

pub data Blade { pivot: Point, direction: Point, length: F64 }

// The rubber starts this far along the arm, and runs to its end.
pub const rubber_start = 0.3

// Returns the point that's `share` of the way from the pivot to the tip.
pub fn Blade.along(self, share: F64) -> Point { @pivot + @direction * (@length * share) }

// Whether the rubber passes over a point as it moves from here to `later`.
pub fn Blade.sweeps(self, later: Blade, point: Point) -> Bool {
  offset = point - @pivot
  along = offset.x * @direction.x + offset.y * @direction.y
  rubber_start * @length <= along <= @length
    and @has_on_its_right(offset) != later.has_on_its_right(offset)
}

fn Blade.has_on_its_right(self, offset: Point) -> Bool {
  @direction.x * offset.y > @direction.y * offset.x
}
