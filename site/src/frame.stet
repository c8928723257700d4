// The part of the windshield that the window shows. The glass is always the same square, and the
// window's longer side spans it. So resizing the window, or turning a phone, loses no drawing.
import ./point { Point }

pub const glass_side = 640
pub const middle = Point(320.0, 320.0)

// Its size is in cells, and it's centered on the middle of the glass.
pub data Frame { width: F64, height: F64 }

// Returns the frame for a canvas of this many pixels.
pub fn Frame.fitting(width: F64, height: F64) -> Frame {
  longer = max(max(width, height), 1.0)
  Frame { width: F64(glass_side) * width / longer, height: F64(glass_side) * height / longer }
}

// Returns the point that's these shares of the way across and down the frame.
pub fn Frame.at(self, across: F64, down: F64) -> Point {
  middle + Point(@width * (across - 0.5), @height * (down - 0.5))
}

// Whether a point is in the picture, which includes its edges.
pub fn Frame.shows(self, point: Point) -> Bool {
  (first, last) = (@at(0.0, 0.0), @at(1.0, 1.0))
  first.x <= point.x <= last.x and first.y <= point.y <= last.y
}

expect Frame.fitting(1280.0, 720.0).at(0.0, 0.0) == Point(0.0, 140.0)
expect Frame.fitting(400.0, 800.0).at(1.0, 1.0) == Point(480.0, 640.0)
expect Frame.fitting(0.0, 0.0).at(1.0, 1.0) == middle
