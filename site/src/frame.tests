// These are twentieths of the way across or down, so lines often meet an edge or a corner exactly.
type Twentieths = Int where -10 <= it <= 30
type Pixels = Int where 90 <= it <= 2000

fn place(frame: Frame, shares: (Twentieths, Twentieths)) -> Point {
  frame.at(F64(shares.0) / 20.0, F64(shares.1) / 20.0)
}

// Returns how far a point is inside the nearest edge, which is negative if it's outside.
fn depth(frame: Frame, point: Point) -> F64 {
  min(frame.width / 2.0 - (point.x - 320.0).abs(), frame.height / 2.0 - (point.y - 320.0).abs())
}

test "a line comes in by any edge, or across a corner, and can miss by a corner too" {
  frame = Frame.fitting(640.0, 440.0)
  expect frame.first_shown(Point(-320.0, 0.0), middle) == Point(0.0, 160.0)
  expect frame.first_shown(Point(960.0, 640.0), middle) == Point(640.0, 480.0)
  expect frame.first_shown(Point(0.0, -120.0), middle) == Point(160.0, 100.0)
  expect frame.first_shown(Point(640.0, 760.0), middle) == Point(480.0, 540.0)
  expect frame.first_shown(Point(690.0, 390.0), Point(490.0, 590.0)) == Point(640.0, 440.0)
  expect frame.first_shown(Point(-40.0, 110.0), Point(10.0, 60.0)) is none
}

test "a line that ends beyond a corner, in line with a side, never comes in" {
  frame = Frame.fitting(234.0, 185.0)
  expect frame.first_shown(place(frame, (21, 4)), place(frame, (20, -7))) is none
}

test "a line enters the picture where a slow walk along it does" (
  size: (Pixels, Pixels),
  ends: List<(Twentieths, Twentieths)>,
) {
  frame = Frame.fitting(F64(size.0), F64(size.1))
  for i in 1..ends.size {
    (from, to) = (place(frame, ends[i - 1]), place(frame, ends[i]))
    walk = List.filled_by(201, step => from.toward(to, F64(step) / 200.0))
    shown = walk.filter(point => depth(frame, point) > 1e-9)
    entry = frame.first_shown(from, to) else {
      expect shown.is_empty()
      continue
    }

    // It's on the line, it's on an edge unless the line starts inside, and it skips nothing.
    expect (from.distance_to(entry) + entry.distance_to(to)).is_near(from.distance_to(to), 1e-9)
    expect depth(frame, entry).abs() < 1e-9 or (entry == from and depth(frame, from) > 0.0)
    expect shown.all(point => from.distance_to(point) >= from.distance_to(entry) - 1e-9)
  }
}
