// A drawing that travels in a link, and arrives as a ghost.
//
// Each point is three bytes, and those are written in base64. From the top, a point has 4 bits for
// half the radius of the stroke that it starts, which are 0 if it starts none, and then 10 bits
// each for x and y.
//
// Three more bytes come first and count the points, so that a link that's cut short is noticed.
import codec

import ./frame { Frame, middle }
import ./point { Point }
import ./rect { Rect }
import ./stroke { Stroke }

// A stroke may stray this far off any edge of the glass, and is held there beyond that.
const margin = 192.0

// A link comes from outside, so this limits the work that one can cause. It's in cells, and is
// enough to cross the glass sixty times.
const longest_drawing = 40_000.0

// Returns none if there's nothing to send, or too much.
pub fn encode(strokes: [Stroke]) -> Text? {
  var bytes = three_bytes(strokes.sum(stroke => stroke.points.size))
  for stroke in strokes {
    for i, point in stroke.points {
      half_radius = if i == 0 { (stroke.radius / 2.0).to_int_clamped(1, 15) } else { 0 }
      bytes.extend(three_bytes((half_radius << 20) | (ten_bits(point.x) << 10) | ten_bits(point.y)))
    }
  }

  text = codec.base64_url(bytes)
  if decode(text) is none { none } else { text }
}

fn three_bytes(bits: Int) -> List<u8> { [u8.wrap(bits >> 16), u8.wrap(bits >> 8), u8.wrap(bits)] }

fn bits_of(three: [u8]) -> Int { (Int(three[0]) << 16) | (Int(three[1]) << 8) | Int(three[2]) }

fn ten_bits(place: F64) -> Int { (place + margin).round().to_int_clamped(0, 1023) }

// The text begins with a count, and has just that many points after it.
pub spec fn is_whole(text: Str) -> Bool {
  codec.from_base64_exact(text, codec.base64_url_safe) is some(bytes)
    and bytes.size > 3
    and bytes.size == 3 + 3 * (65_536 * Int(bytes[0]) + 256 * Int(bytes[1]) + Int(bytes[2]))
}

// Returns none unless the text is a whole drawing.
pub fn decode(text: Str) -> List<Stroke>? {
  claim if result is not none { is_whole(text) }

  bytes = try codec.from_base64_exact(text, codec.base64_url_safe)
  if bytes.size <= 3 or bytes.size != 3 + 3 * bits_of(bytes[..3]) { return none }
  var strokes = List<Stroke>()
  for chunk in bytes[3..].chunks(3) {
    bits = bits_of(chunk)
    if bits >> 20 > 0 {
      strokes.push(Stroke { radius: 2.0 * F64(bits >> 20), points: [] })
    }

    if strokes.is_empty() { return none }
    strokes[strokes.size - 1].points.push(
      Point(F64((bits >> 10) & 1023) - margin, F64(bits & 1023) - margin)
    )
  }

  if strokes.sum(work_to_draw) > longest_drawing { none } else { strokes }
}

// This is a stroke's length, except that every point counts for at least a cell.
fn work_to_draw(stroke: Stroke) -> F64 {
  var work = 0.0
  for i, point in stroke.points {
    work += max(point.distance_to(stroke.points[max(i - 1, 0)]), 1.0)
  }

  work
}

// Centers a drawing, and shrinks it if it must, since it may come from a screen of another shape.
pub fn fitted(strokes: [Stroke], frame: Frame) -> List<Stroke> {
  points = strokes.flat_map(stroke => stroke.points)
  if points.is_empty() { return [] }
  bounds = Rect.around(points, 0.0)
  (low, high) = (bounds.top_left(), bounds.bottom_right())
  (size, center) = (high - low, low.toward(high, 0.5))
  shrinkage = max(max(size.x / (0.82 * frame.width), size.y / (0.74 * frame.height)), 1.0)
  strokes.map(stroke => Stroke {
    radius: max(stroke.radius / shrinkage, 2.0),
    points: stroke.points.map(point => middle + (point - center) / shrinkage),
  })
}
