// The drawings that the page starts with.
import math { tau }

import ./doodle { Doodle }
import ./finger { Tip }
import ./frame { Frame }
import ./point { Point }
import ./rect { Rect }
import ./stroke { Stroke }

// It's drawn in two halves that meet at the point. Its right side uncovers the traffic light.
pub fn heart() -> List<Stroke> {
  [-1.0, 1.0].map(side => Stroke {
    radius: Tip.finger.radius,
    points: List.filled_by(41, i => on_heart(side * tau * F64(i) / 80.0)),
  })
}

pub fn around_heart() -> Rect {
  Rect.around(heart().flat_map(stroke => stroke.points), Tip.finger.radius)
}

fn on_heart(angle: F64) -> Point {
  x = 13.0 * angle.sin().powi(3) + 3.0 * angle.sin()
  y = 4.6 * (2.0 * angle).cos()
    + 1.7 * (3.0 * angle).cos()
    + 0.9 * (4.0 * angle).cos()
    - 12.0 * angle.cos()

  // It leans a little, as one that's drawn by hand would.
  Point(338.0 + 5.4 * x - 0.4 * y, 288.0 + 5.4 * y + 0.3 * x)
}

// What an earlier passenger drew, which only a breath will show. Their usual places are on either
// side of the heart, or above and below it in a tall window.
pub fn left_behind(frame: Frame) -> List<Doodle> {
  if frame.width >= frame.height {
    [hello(frame.at(0.08, 0.5)), cat(frame.at(0.83, 0.6))]
  } else {
    [hello(frame.at(0.5, 0.26) - Point(85.0, 0.0)), cat(frame.at(0.3, 0.8))]
  }
}

fn hello(start: Point) -> Doodle {
  Doodle([
    line(start, [(2, -52), (4, 6)]),
    line(start, [(30, -55), (32, 3)]),
    line(start, [(3, -22), (31, -25)]),
    line(start, [(74, -44), (51, -42), (53, 1), (76, -1)]),
    line(start, [(52, -21), (69, -22)]),
    line(start, [(90, -47), (92, -3), (110, -5)]),
    line(start, [(122, -50), (124, -6), (142, -9)]),
    oval(start + Point(166.0, -33.0), 16.0, 22.0),
  ])
}

fn cat(nose: Point) -> Doodle {
  halves = [-1, 1].flat_map(side => [
    line(nose, [(36 * side, -24), (38 * side, -58), (12 * side, -38)]),
    line(nose, [(15 * side, -16), (15 * side, -11)]),
    line(nose, [(0, 0), (2 * side, 10), (7 * side, 13), (12 * side, 10)]),
    line(nose, [(28 * side, 0), (62 * side, -6)]),
    line(nose, [(28 * side, 10), (60 * side, 18)]),
  ])

  Doodle(halves + [oval(nose.below(-6.0), 43.0, 34.0)])
}

fn line(origin: Point, corners: [(Int, Int)]) -> List<Point> {
  corners.map(((x, y)) => origin + Point(F64(x), F64(y)))
}

fn oval(center: Point, across: F64, down: F64) -> List<Point> {
  angles = List.filled_by(25, i => tau * F64(i) / 24.0)
  angles.map(angle => center + Point(across * angle.cos(), down * angle.sin()))
}
