// Finds room in the picture for a rectangle, away from the car and from whatever else is there.
import ./frame { Frame }
import ./point { Point }
import ./rect { Rect }

// Whatever is within this many cells of a rectangle is in its way.
const gap = 10.0

const row_spacing = 4

// All that's within `radius` of `core`.
pub data Obstacle { core: Rect, radius: F64 = 0.0 }

pub fn Obstacle.disc(center: Point, radius: F64) -> Obstacle {
  Obstacle { core: Rect(center, center), radius }
}

pub fn Obstacle.is_clear_of(self, area: Rect) -> Bool { @core.distance_to(area) > @radius + gap }

// These two allow for all that paint/bodywork.stet paints, in a frame of any shape.
pub fn within_car_frame(frame: Frame) -> Rect {
  (picture, inset) = (frame.area(), Point(0.05 * frame.width + 6.0, 18.0))
  Rect(picture.top_left() + inset, picture.bottom_right() - inset)
}

pub fn around_mirror(frame: Frame) -> Rect {
  mount = frame.at(0.5, 0.0)
  Rect(mount - Point(57.0, 0.0), mount + Point(57.0, 40.0))
}

pub spec fn fits(area: Rect, obstacles: [Obstacle], frame: Frame) -> Bool {
  within_car_frame(frame).holds(area)
    and Obstacle { core: around_mirror(frame) }.is_clear_of(area)
    and every obstacle in obstacles { obstacle.is_clear_of(area) }
}

// Returns the step that takes `area` to the first place that fits, reading the picture like a page.
// It's a whole number of cells each way, so what's moved covers its cells just as it did.
pub fn find(area: Rect, obstacles: [Obstacle], frame: Frame) -> Point? {
  claim if result is some(step) { fits(area.shifted(step), obstacles, frame) }

  opening = within_car_frame(frame)
  highest = (opening.top - area.top).ceil().to_int_clamped()
  lowest = (opening.bottom - area.bottom).floor().to_int_clamped()

  // A crowded glass has many thousands of obstacles, but a few of them rule out most places.
  var met: List<Obstacle> = [Obstacle { core: around_mirror(frame) }]
  for down in highest..=lowest by row_spacing {
    var step = Point((opening.left - area.left).ceil(), F64(down))
    while opening.holds(area.shifted(step)) {
      place = area.shifted(step)
      if furthest_in_the_way(met, place) is some(obstacle) {
        past = obstacle.core.right + obstacle.radius + gap
        step.x = max((past - area.left).floor(), step.x) + 1.0
      } else {
        met.push(furthest_in_the_way(obstacles, place) else return step)
      }
    }
  }

  none
}

// The one that's furthest right and down is also in the way of the most places still to be tried.
fn furthest_in_the_way(obstacles: [Obstacle], area: Rect) -> Obstacle? {
  obstacles
    .filter(obstacle => not obstacle.is_clear_of(area))
    .max_by(obstacle => (obstacle.core.right + obstacle.core.bottom).to_int_clamped())
}

// Nothing in a rectangle that's clear of a fingertip comes near it, give or take some rounding.
pub proof fn clear_means_apart(center: Point, radius: F64, area: Rect, point: Point) {
  require 0.0 <= radius <= 1000.0, center.x.abs() <= 1000.0, center.y.abs() <= 1000.0
  require -1000.0 <= area.left <= point.x <= area.right <= 1000.0
  require -1000.0 <= area.top <= point.y <= area.bottom <= 1000.0
  claim if Obstacle.disc(center, radius).is_clear_of(area) {
    point.distance_to(center) > radius + 9.99
  }

  across = max(max(area.left - center.x, center.x - area.right), 0.0)
  down = max(max(area.top - center.y, center.y - area.bottom), 0.0)
  (x, y) = (point.x - center.x, point.y - center.y)
  prove across <= x.abs() + 1e-11
  prove down <= y.abs() + 1e-11
  longer_sides_reach_further(across, down, x, y)
  (near, far) = (Rect(center, center).distance_to(area), point.distance_to(center))
  prove identical(far, (x * x + y * y).sqrt())
  prove identical(near, (across * across + down * down).sqrt())
  prove 0.0 <= far <= 5000.0
  prove near <= far + 0.005
  gap_survives_rounding(near, far, radius)
}

proof fn longer_sides_reach_further(across: F64, down: F64, x: F64, y: F64) {
  require x.abs() <= 3000.0, y.abs() <= 3000.0
  require 0.0 <= across <= x.abs() + 1e-11, 0.0 <= down <= y.abs() + 1e-11
  claim (across * across + down * down).sqrt() <= (x * x + y * y).sqrt() + 0.005
}

proof fn gap_survives_rounding(near: F64, far: F64, radius: F64) {
  require 0.0 <= far <= 5000.0, 0.0 <= radius <= 1000.0, near <= far + 0.005
  claim if near > radius + gap { far > radius + 9.99 }
}
