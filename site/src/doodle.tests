import ./frame { glass_side }
import ./heart
import ./inside { Inside, draw, run_for }
import ./passenger

const wide = Frame.fitting(640.0, 440.0)
const tall = Frame.fitting(440.0, 640.0)
const whole_breath = Breath(Point(320.0, 320.0), 500.0)

fn opened(frame: Frame) -> Inside {
  var inside = Inside(glass_side)
  inside.hide_doodles(frame)
  inside
}

fn cross_hello(edit inside: Inside) {
  draw(edit inside, 0, Point(150.0, 300.0), Point(220.0, 300.0))
}

// The middle of each dab of a doodle's oil that's on the glass.
fn dabs(inside: Inside) -> List<Point> {
  inside.glass.history.marks().filter(mark => mark.cause is :doodle).map(mark => mark.center)
}

fn usual_dabs(frame: Frame) -> List<Point> {
  passenger.doodles(frame).flat_map(doodle => doodle.hidden)
}

fn sides(area: Rect) -> List<F64> {
  [area.left, area.top, area.right, area.bottom].map(side => side.round())
}

test "the usual rectangles are the smallest that hold the doodles" {
  expect opened(wide).doodles.map(doodle => sides(doodle.usual))
    == [[49.0, 261.0, 237.0, 330.0], [465.0, 302.0, 597.0, 396.0]]
  expect sides(opened(tall).doodles[1].usual) == [166.0, 450.0, 298.0, 544.0]
}

test "the page's own finger, its beads and their tracks are in no doodle's way" {
  var inside = opened(wide)
  draw(edit inside, none, Point(40.0, 300.0), Point(220.0, 300.0))
  draw(edit inside, 0, Point(40.0, 240.0), Point(220.0, 240.0))
  run_for(edit inside, 120)
  expect inside.glass.history.marks()
    .any(mark => mark.cause is :drip(_, _) and mark.center.y > 270.0)
  inside.bring_out_doodles(whole_breath, wide)
  expect dabs(inside) == usual_dabs(wide)
}

test "nine lines leave no room, and then a breath changes no cell for the doodles" {
  var inside = opened(wide)
  for i in 0..9 {
    y = 120.0 + 50.0 * F64(i)
    draw(edit inside, i, Point(10.0, y), Point(630.0, y))
  }

  before = copy inside
  inside.bring_out_doodles(whole_breath, wide)
  expect inside == before
}

test "a breath on the usual place shows nothing if I'm in the way, and settles nothing" {
  var inside = opened(wide)
  cross_hello(edit inside)
  inside.bring_out_doodles(Breath(Point(140.0, 300.0), 80.0), wide)
  expect dabs(inside).is_empty()
  inside.take_back(0)
  inside.bring_out_doodles(whole_breath, wide)
  expect dabs(inside) == usual_dabs(wide)
}

test "a breath on part of the new place shows nothing, and settles nothing" {
  var inside = opened(wide)
  cross_hello(edit inside)
  inside.bring_out_doodles(Breath(Point(40.0, 150.0), 80.0), wide)
  expect dabs(inside).is_empty()
  inside.take_back(0)
  inside.bring_out_doodles(whole_breath, wide)
  expect dabs(inside) == usual_dabs(wide)
}

test "a breath on all of the new place brings a doodle out there, and then it stays" {
  var inside = opened(wide)
  draw(edit inside, 0, Point(500.0, 350.0), Point(560.0, 350.0))
  inside.bring_out_doodles(Breath(Point(104.0, 165.0), 80.0), wide)
  cat = dabs(inside)
  expect cat.size == opened(wide).doodles[1].hidden.size
  expect sides(Rect.around(cat, 4.0)) == [38.0, 118.0, 170.0, 212.0]

  inside.take_back(0)
  inside.bring_out_doodles(whole_breath, wide)
  expect dabs(inside) == cat + opened(wide).doodles[0].hidden
}

test "what has come out stays when it's drawn over" {
  var inside = opened(wide)
  inside.bring_out_doodles(whole_breath, wide)
  cross_hello(edit inside)
  before = copy inside
  inside.bring_out_doodles(whole_breath, wide)
  expect inside == before
}

test "a doodle that resizing has hidden from a breath can still make way" {
  var inside = opened(tall)
  inside.bring_out_doodles(whole_breath, Frame.fitting(640.0, 200.0))
  expect dabs(inside).is_empty()
  draw(edit inside, 0, Point(160.0, 500.0), Point(320.0, 500.0))
  inside.bring_out_doodles(whole_breath, tall)
  expect inside.doodles.map(doodle => doodle.area == doodle.usual) == [true, false]
  expect dabs(inside).size == usual_dabs(tall).size
}

type Share = Int where 0 <= it <= 100
type Nudge = Int where -80 <= it <= 80
type Deed = draw(Tip, Share, Share, Nudge, Nudge) | take_back | puff(Share, Share)

fn spot(frame: Frame, x: Share, y: Share) -> Point { frame.at(F64(x) / 100.0, F64(y) / 100.0) }

// Returns how far the nearest edge of these strokes is. It works from their lines, and not from the
// glass's marks, which can stop up to 1.5 cells short.
fn clearance(strokes: [Stroke], area: Rect) -> F64 {
  var least = F64.infinity()
  for stroke in strokes {
    for at in stroke.path(0.5) {
      nearest = Point(at.x.clamp(area.left, area.right), at.y.clamp(area.top, area.bottom))
      least = min(least, at.distance_to(nearest) - stroke.radius)
    }
  }

  least
}

// Also checks that no cell that these strokes touch is changed.
fn breathe_beside(edit inside: Inside, breath: Breath, frame: Frame, strokes: [Stroke]) {
  (earlier_dabs, earlier) = (dabs(inside).size, copy inside.glass.pane)
  inside.bring_out_doodles(breath, frame)
  pane = inside.glass.pane
  for dab in dabs(inside)[earlier_dabs..] {
    expect clearance(strokes, Rect(dab, dab)) - dab_radius > 8.4
  }

  for cell in strokes.flat_map(stroke => stroke.path(1.0)).map(at => pane.cell_at(at)) {
    expect pane.oil[cell] == earlier.oil[cell] and pane.mist[cell] == earlier.mist[cell]
  }
}

test "whatever I draw, no doodle comes out across it, and each is whole or left out" (
  is_wide: Bool,
  deeds: List<Deed>,
) {
  set_time_limit(2m)
  frame = if is_wide { wide } else { tall }
  var inside = opened(frame), strokes = List<Stroke>()
  for deed in deeds {
    match deed {
      :draw(tip, x, y, across, down) => {
        from = spot(frame, x, y)
        to = frame.first_shown(from + Point(F64(across), F64(down)), from) else from
        draw(edit inside, strokes.size, from, to, tip: tip)
        strokes.push(Stroke { radius: tip.radius, points: [from, to] })
      }
      :take_back => if strokes.pop() is not none { inside.take_back(strokes.size) }
      :puff(x, y) => breathe_beside(edit inside, Breath(spot(frame, x, y), 80.0), frame, strokes)
    }
  }

  (before, earlier_dabs) = (copy inside.doodles, dabs(inside).size)
  breathe_beside(edit inside, whole_breath, frame, strokes)
  var left_to_check = dabs(inside)[earlier_dabs..].map(dab => dab)
  for i, doodle in inside.doodles {
    step = Point(doodle.area.left - before[i].area.left, doodle.area.top - before[i].area.top)
    if clearance(strokes, before[i].area) > 10.1 {
      expect doodle.hidden == [] and step.length() == 0.0
    }

    if not doodle.hidden.is_empty() {
      expect doodle == before[i]
      continue
    }

    for j, dab in before[i].hidden { expect left_to_check[j].distance_to(dab + step) < 1e-9 }
    left_to_check.remove_range(0, before[i].hidden.size)
    if step.length() == 0.0 { continue }
    expect before[i].hidden != [] and room.within_car_frame(frame).holds(doodle.area)
    expect clearance(strokes, doodle.area) > 8.4 and clearance(heart.strokes(), doodle.area) >= 10.0
    for other in [doodle.usual, inside.doodles[1 - i].area, room.around_mirror(frame)] {
      expect other.distance_to(doodle.area) >= 10.0
    }
  }

  expect left_to_check.is_empty()
}

type Pixels = Int where 100 <= it <= 640
type Reach = Int where 60 <= it <= 400

// The points of a dab's rim that are furthest up, down, left, right, and from `center`.
fn extremes(dab: Point, center: Point) -> List<Point> {
  outward = (dab - center) / max(dab.distance_to(center), 1e-9)
  [Point(0.0, -1.0), Point(0.0, 1.0), Point(-1.0, 0.0), Point(1.0, 0.0), outward].map(
    direction => dab + direction * dab_radius
  )
}

test "in any picture, a breath brings out just the doodles that are all within it and in view" (
  is_wide: Bool,
  pixels: (Pixels, Pixels),
  place: (Share, Share),
  reach: Reach,
) {
  var inside = opened(if is_wide { wide } else { tall })
  frame = Frame.fitting(F64(pixels.0), F64(pixels.1))
  center = spot(frame, place.0, place.1)
  expected = inside.doodles
    .filter(
      doodle => doodle.hidden
        .flat_map(dab => extremes(dab, center))
        .all(point => frame.shows(point) and point.distance_to(center) <= F64(reach))
    )
    .flat_map(doodle => doodle.hidden)
  inside.bring_out_doodles(Breath(center, F64(reach)), frame)
  expect dabs(inside).size == expected.size and dabs(inside) == expected
}

test "when I'm in the way of both, they move to places of their own" {
  var inside = opened(wide)
  draw(edit inside, 0, Point(40.0, 320.0), Point(600.0, 320.0))
  inside.bring_out_doodles(whole_breath, wide)
  expect inside.doodles.map(doodle => sides(doodle.area))
    == [[38.0, 118.0, 226.0, 187.0], [444.0, 118.0, 576.0, 212.0]]
}
