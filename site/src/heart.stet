// The heart that the page draws as it opens.
import math { tau }

import ./finger { Tip }
import ./point { Point }
import ./rect { Rect }
import ./stroke { Stroke }

// It's drawn in two halves that meet at the point. Its right side uncovers the traffic light.
pub fn strokes() -> List<Stroke> {
  [-1.0, 1.0].map(side => Stroke {
    radius: Tip.finger.radius,
    points: List.filled_by(41, i => on_heart(side * tau * F64(i) / 80.0)),
  })
}

pub fn area() -> Rect {
  Rect.around(strokes().flat_map(stroke => stroke.points), Tip.finger.radius)
}

fn on_heart(angle: F64) -> Point {
  x = 13.0 * angle.sin().powi(3) + 3.0 * angle.sin()
  y = 4.6 * (2.0 * angle).cos()
    + 1.7 * (3.0 * angle).cos()
    + 0.9 * (4.0 * angle).cos()
    - 12.0 * angle.cos()

  // It leans a little, as one that's drawn by hand would.
  Point(338.0 + 5.4 * x - 0.4 * y, 288.0 + 5.4 * y + 0.3 * x)
}
