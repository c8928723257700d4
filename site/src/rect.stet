// An upright rectangle on the glass, measured in cells.
import ./point { Point }

pub data Rect { left: F64, top: F64, right: F64, bottom: F64 }

pub fn Rect.new(top_left: Point, bottom_right: Point) -> Rect {
  Rect { left: top_left.x, top: top_left.y, right: bottom_right.x, bottom: bottom_right.y }
}

// Returns the smallest one that holds a disc of this radius at each of the points.
pub fn Rect.around(points: [Point], radius: F64) -> Rect {
  require not points.is_empty(), radius >= 0.0
  claim every point in points { not result.leaves_out(point) }

  var low = points[0], high = points[0]
  for done, point in points {
    invariant every earlier in points[..done] { not Rect(low, high).leaves_out(earlier) }

    low = Point(min(low.x, point.x), min(low.y, point.y))
    high = Point(max(high.x, point.x), max(high.y, point.y))
  }

  Rect(low - Point(radius, radius), high + Point(radius, radius))
}

pub fn Rect.top_left(self) -> Point { Point(@left, @top) }

pub fn Rect.bottom_right(self) -> Point { Point(@right, @bottom) }

pub fn Rect.shifted(self, step: Point) -> Rect { Rect(@top_left() + step, @bottom_right() + step) }

pub spec fn Rect.leaves_out(self, point: Point) -> Bool {
  point.x < @left or point.x > @right or point.y < @top or point.y > @bottom
}

pub proof fn shifting_keeps_inside(area: Rect, point: Point, step: Point) {
  claim area.leaves_out(point) or not area.shifted(step).leaves_out(point + step)
}

pub fn Rect.holds(self, other: Rect) -> Bool {
  @left <= other.left and other.right <= @right and @top <= other.top and other.bottom <= @bottom
}

// It's 0 if they touch or overlap.
pub fn Rect.distance_to(self, other: Rect) -> F64 {
  across = max(max(other.left - @right, @left - other.right), 0.0)
  down = max(max(other.top - @bottom, @top - other.bottom), 0.0)
  (across * across + down * down).sqrt()
}

expect Rect.around([Point(5.0, 1.0), Point(2.0, 9.0)], 1.0)
  == Rect(Point(1.0, 0.0), Point(6.0, 10.0))

expect Rect.around([Point(0.0, 0.0)], 1.0).distance_to(Rect.around([Point(-6.0, 7.0)], 2.0)) == 5.0
