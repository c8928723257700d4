// Finds room in the picture for a rectangle, away from the car and from whatever else is there.
import ./frame { Frame }
import ./point { Point }
import ./rect { Rect }

// Whatever is within this many cells of a rectangle is in its way.
const gap = 10.0

const row_spacing = 4

// All that's within `radius` of `core`.
pub data Obstacle { core: Rect, radius: F64 = 0.0 }

pub fn Obstacle.disc(center: Point, radius: F64) -> Obstacle {
  Obstacle { core: Rect(center, center), radius }
}

pub fn Obstacle.is_clear_of(self, area: Rect) -> Bool { @core.distance_to(area) > @radius + gap }

// These two allow for all that paint/bodywork.stet paints, in a frame of any shape.
pub fn within_car_frame(frame: Frame) -> Rect {
  inset = Point(0.05 * frame.width + 6.0, 18.0)
  Rect(frame.at(0.0, 0.0) + inset, frame.at(1.0, 1.0) - inset)
}

pub fn around_mirror(frame: Frame) -> Rect {
  mount = frame.at(0.5, 0.0)
  Rect(mount - Point(57.0, 0.0), mount + Point(57.0, 40.0))
}

// Returns the step that takes `area` to the first place that fits, reading the picture like a page.
// It's a whole number of cells each way, so what's moved covers its cells just as it did.
pub fn find(area: Rect, obstacles: [Obstacle], frame: Frame) -> Point? {
  opening = within_car_frame(frame)
  all = obstacles + [Obstacle { core: around_mirror(frame) }]
  highest = (opening.top - area.top).ceil().to_int_clamped()
  lowest = (opening.bottom - area.bottom).floor().to_int_clamped()
  for down in highest..=lowest by row_spacing {
    if find_in_row(area, F64(down), all, opening) is some(step) { return step }
  }

  none
}

fn find_in_row(area: Rect, down: F64, obstacles: [Obstacle], opening: Rect) -> Point? {
  row = Rect { ..area.shifted(Point(0.0, down)), left: opening.left, right: opening.right }
  near = obstacles.filter(obstacle => not obstacle.is_clear_of(row))
  var step = Point((opening.left - area.left).ceil(), down)
  while opening.holds(area.shifted(step)) {
    place = area.shifted(step)
    in_the_way = near.filter(obstacle => not obstacle.is_clear_of(place))
    edge = in_the_way.map(obstacle => obstacle.core.right + obstacle.radius).max() else return step

    // Jumping past all of them, and not creeping, keeps this quick on a crowded glass.
    step.x = max((edge + gap - area.left).floor(), step.x) + 1.0
  }

  none
}
