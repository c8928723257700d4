// The part of the windshield that the window shows. The glass is always the same square, and the
// window's longer side spans it. So resizing the window, or turning a phone, loses no drawing.
import ./point { Point }
import ./rect { Rect }

pub const glass_side = 640
pub const middle = Point(320.0, 320.0)

// Its size is in cells, and it's centered on the middle of the glass.
pub data Frame { width: F64, height: F64 }

// Returns the frame for a canvas of this many pixels.
pub fn Frame.fitting(width: F64, height: F64) -> Frame {
  longer = max(max(width, height), 1.0)
  Frame { width: F64(glass_side) * width / longer, height: F64(glass_side) * height / longer }
}

// Returns the point that's these shares of the way across and down the frame.
pub fn Frame.at(self, across: F64, down: F64) -> Point {
  middle + Point(@width * (across - 0.5), @height * (down - 0.5))
}

// Returns the picture's rectangle on the glass.
pub fn Frame.area(self) -> Rect { Rect(@at(0.0, 0.0), @at(1.0, 1.0)) }

// Whether a point is in the picture, which includes its edges.
pub fn Frame.shows(self, point: Point) -> Bool {
  area = @area()
  area.left <= point.x <= area.right and area.top <= point.y <= area.bottom
}

// Returns the ends of the part of a straight line that's in the picture, if any of it is.
pub fn Frame.part_shown(self, from: Point, to: Point) -> (Point, Point)? {
  claim if result is some((start, end)) { @shows(start) and @shows(end) } else { not @shows(to) }

  start = try @first_shown(from, to)
  end = @first_shown(to, start) else panic("the start is in the picture")
  (start, end)
}

// Going straight from `from` to `to`, returns the first point that's in the picture, if any is.
pub fn Frame.first_shown(self, from: Point, to: Point) -> Point? {
  claim if result is some(point) { @shows(point) } else { not @shows(from) and not @shows(to) }
  claim if @shows(from) { result == from }

  area = @area()

  // Follow the line until it's between the sides, and then until it's between the top and bottom.
  var point = from
  if max(point.x, to.x) < area.left or min(point.x, to.x) > area.right { return none }
  x = point.x.clamp(area.left, area.right)
  if x != point.x {
    point = Point(x, point.toward(to, (x - point.x) / (to.x - point.x)).y)
  }

  if max(point.y, to.y) < area.top or min(point.y, to.y) > area.bottom { return none }
  y = point.y.clamp(area.top, area.bottom)
  if y != point.y {
    point = Point(point.toward(to, (y - point.y) / (to.y - point.y)).x, y)
  }

  // It may have gone by a corner. If it ends on one, only rounding can have made it miss.
  if @shows(point) { point } else if @shows(to) { to } else { none }
}

expect Frame.fitting(1280.0, 720.0).at(0.0, 0.0) == Point(0.0, 140.0)
expect Frame.fitting(400.0, 800.0).at(1.0, 1.0) == Point(480.0, 640.0)
expect Frame.fitting(0.0, 0.0).at(1.0, 1.0) == middle
