// What an earlier passenger drew, which only a breath will show: HELLO and a cat.
import math { tau }

import ./doodle { Doodle }
import ./frame { Frame }
import ./point { Point }

// Their usual places are on either side of the heart, or above and below it in a tall window.
pub fn doodles(frame: Frame) -> List<Doodle> {
  if frame.width >= frame.height {
    [hello(frame.at(0.08, 0.5)), cat(frame.at(0.83, 0.6))]
  } else {
    [hello(frame.at(0.5, 0.26) - Point(85.0, 0.0)), cat(frame.at(0.3, 0.8))]
  }
}

fn hello(start: Point) -> Doodle {
  Doodle([
    line(start, [(2, -52), (4, 6)]),
    line(start, [(30, -55), (32, 3)]),
    line(start, [(3, -22), (31, -25)]),
    line(start, [(74, -44), (51, -42), (53, 1), (76, -1)]),
    line(start, [(52, -21), (69, -22)]),
    line(start, [(90, -47), (92, -3), (110, -5)]),
    line(start, [(122, -50), (124, -6), (142, -9)]),
    oval(start + Point(166.0, -33.0), 16.0, 22.0),
  ])
}

fn cat(nose: Point) -> Doodle {
  halves = [-1, 1].flat_map(side => [
    line(nose, [(36 * side, -24), (38 * side, -58), (12 * side, -38)]),
    line(nose, [(15 * side, -16), (15 * side, -11)]),
    line(nose, [(0, 0), (2 * side, 10), (7 * side, 13), (12 * side, 10)]),
    line(nose, [(28 * side, 0), (62 * side, -6)]),
    line(nose, [(28 * side, 10), (60 * side, 18)]),
  ])

  Doodle(halves + [oval(nose.below(-6.0), 43.0, 34.0)])
}

fn line(origin: Point, corners: [(Int, Int)]) -> List<Point> {
  corners.map(((x, y)) => origin + Point(F64(x), F64(y)))
}

fn oval(center: Point, across: F64, down: F64) -> List<Point> {
  angles = List.filled_by(25, i => tau * F64(i) / 24.0)
  angles.map(angle => center + Point(across * angle.cos(), down * angle.sin()))
}
