import ./finger { Tip }

fn line(radius: F64, points: [(F64, F64)]) -> Stroke {
  Stroke { radius, points: points.map(((x, y)) => Point(x, y)) }
}

type Coordinate = Int where -192 <= it < 832

test "a drawing comes back from its link" (dashes: List<(Tip, Coordinate, Coordinate, Bool)>) {
  strokes = dashes.map(
    ((tip, x, y, is_dot)) => line(
      tip.radius,
      if is_dot {
        [(F64(x), F64(y))]
      } else {
        [(F64(x), F64(y)), (F64(x / 2 * 2), F64(y / 8 * 8))]
      },
    )
  )
  match encode(strokes) {
    some(text) => expect decode(text) == strokes
    none => expect strokes.is_empty()
  }
}

test "only the whole of a link is a drawing" (lines: List<(Tip, List<(u8, u8)>)>) {
  strokes = lines.map(((tip, points)) => line(tip.radius, points.map(((x, y)) => (F64(x), F64(y)))))
  text = encode(strokes + [line(8.0, [(0.0, 0.0)])]) else return
  for kept in 0..text.size { expect decode(text.first_bytes(kept)) is none }
  expect decode(text) is not none and decode(text + "QwDB") is none
}

test "nothing opens but the very text that Send makes of it" (
  count: u8?,
  groups: List<(u8, u8, u8)>,
) {
  var bytes = groups.flat_map(((first, second, third)) => [first, second, third])
  if count is some(extra) { bytes = three_bytes(groups.size + extra % 2) + bytes }
  text = codec.base64_url(bytes)
  if decode(text) is some(strokes) { expect encode(strokes) == text }
}

// Links that have been sent must go on working. "AAAB" counts one point, and "QwDB" is 4, 192 and
// 193, in 4, 10 and 10 bits.
expect encode([line(8.0, [(0.0, 1.0)])]) == "AAABQwDB"
expect decode("AAABQwDB") == [line(8.0, [(0.0, 1.0)])]

test "text that isn't a drawing is refused" {
  expect decode(each("", "QwD", "QwDBQ", "Qw B", "AAAA", "AAABAwDB", "café")) is none
  expect decode(each("QwDB", "RzmIBzpQSMmICMpQ", "main", "help", "aaaa", "EAAA")) is none
}

test "a drawing that would take too long is neither sent nor opened" {
  crossings = List.filled_by(64, i => (F64(i % 2) * 640.0, 0.0))
  expect encode([line(26.0, crossings[1..])]) is not none
    and encode([line(26.0, crossings)]) is none
  for count in [40_000, 40_001] {
    dots = codec.base64_url(three_bytes(count)) + "QwDB".repeat(count)
    expect (decode(dots) is none) == (count > 40_000)
  }
}

test "a wide drawing shrinks to fit a tall screen, and a dot is just centered" {
  phone = Frame { width: 300.0, height: 640.0 }
  [stroke] =
    fitted([line(8.0, [(0.0, 100.0), (492.0, 200.0)])], phone) else panic("a stroke was lost")
  expect stroke.radius.is_near(4.0, 1e-9)
    and stroke.points[0].distance_to(Point(197.0, 295.0)) < 1e-9
  expect fitted([line(8.0, [(5.0, 5.0)])], phone) == [line(8.0, [(320.0, 320.0)])]
}
