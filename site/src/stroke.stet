// A line that a finger has drawn, or is going to.
import ./point { Point }

// Dabs that are this close together run into one smooth line.
const dab_spacing = 1.5

pub data Stroke { radius: F64, points: List<Point> }

// Returns points along the whole stroke, which are no more than `spacing` apart.
pub fn Stroke.path(self, spacing: F64) -> List<Point> {
  var path = List<Point>()
  for point in @points {
    from = path.last() else point
    steps = (from.distance_to(point) / spacing).ceil().to_int_clamped(1)
    for step in 1..=steps { path.push(from.toward(point, F64(step) / F64(steps))) }
  }

  path
}

// Returns where to leave oil for a stroke that no finger draws, such as a message's or a doodle's.
pub fn Stroke.dabs(self) -> List<Point> { @path(dab_spacing) }

expect Stroke { radius: 1.0, points: [Point(0.0, 0.0), Point(4.0, 0.0)] }.path(2.5)
  == [Point(0.0, 0.0), Point(2.0, 0.0), Point(4.0, 0.0)]
