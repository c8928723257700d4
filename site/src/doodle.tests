import ./doodles
import ./frame { glass_side }
import ./inside { Inside }

const wide = Frame.fitting(640.0, 440.0)
const tall = Frame.fitting(440.0, 640.0)
const whole_breath = Breath(Point(320.0, 320.0), 500.0)

fn opened(frame: Frame) -> Inside {
  var inside = Inside(glass_side)
  inside.hide_doodles(frame)
  inside
}

fn draw(edit inside: Inside, stroke: Int?, from: Point, to: Point, tip: Tip = :finger) {
  inside.press(1, tip, from, stroke: stroke)
  inside.drag(1, to)
  inside.lift(1)
}

fn cross_hello(edit inside: Inside) {
  draw(edit inside, 0, Point(150.0, 300.0), Point(220.0, 300.0))
}

// The middle of each dab of a doodle's oil that's on the glass.
fn dabs(inside: Inside) -> List<Point> {
  inside.glass.history.marks().filter(mark => mark.cause is :doodle).map(mark => mark.center)
}

fn usual_dabs(frame: Frame) -> List<Point> {
  doodles.left_behind(frame).flat_map(doodle => doodle.hidden)
}

fn sides(area: Rect) -> List<F64> {
  [area.left, area.top, area.right, area.bottom].map(side => side.round())
}

test "the usual rectangles are the smallest that hold the doodles" {
  expect opened(wide).doodles.map(doodle => sides(doodle.usual))
    == [[49.0, 261.0, 237.0, 330.0], [465.0, 302.0, 597.0, 396.0]]
  expect sides(opened(tall).doodles[1].usual) == [166.0, 450.0, 298.0, 544.0]
}

test "the page's own finger, its beads and their tracks are in no doodle's way" {
  var inside = opened(wide)
  draw(edit inside, none, Point(40.0, 300.0), Point(220.0, 300.0))
  draw(edit inside, 0, Point(40.0, 240.0), Point(220.0, 240.0))
  for _ in 0..120 { inside.tick() }
  expect inside.glass.history.marks()
    .any(mark => mark.cause is :drip(_, _) and mark.center.y > 270.0)
  inside.bring_out_doodles(whole_breath, wide)
  expect dabs(inside) == usual_dabs(wide)
}

test "nine lines leave no room, and then a breath changes no cell for the doodles" {
  var inside = opened(wide)
  for i in 0..9 {
    y = 120.0 + 50.0 * F64(i)
    draw(edit inside, i, Point(10.0, y), Point(630.0, y))
  }

  before = copy inside
  inside.bring_out_doodles(whole_breath, wide)
  expect inside == before
}

test "a breath on the usual place shows nothing if I'm in the way, and settles nothing" {
  var inside = opened(wide)
  cross_hello(edit inside)
  inside.bring_out_doodles(Breath(Point(140.0, 300.0), 80.0), wide)
  expect dabs(inside).is_empty()
  inside.take_back(0)
  inside.bring_out_doodles(whole_breath, wide)
  expect dabs(inside) == usual_dabs(wide)
}

test "a breath on the new place brings out what it reaches, and the rest follows it there" {
  var inside = opened(wide)
  cross_hello(edit inside)
  inside.bring_out_doodles(Breath(Point(40.0, 150.0), 80.0), wide)
  expect 100 < dabs(inside).size < 300
  inside.take_back(0)
  inside.bring_out_doodles(whole_breath, wide)
  expect dabs(inside).size == usual_dabs(wide).size
  expect sides(Rect.around(dabs(inside).filter(dab => dab.x < 400.0), 4.0))
    == [38.0, 118.0, 226.0, 187.0]
}

test "what has shown stays when it's drawn over, and what hasn't waits until I'm out of its way" {
  var inside = opened(wide)
  inside.bring_out_doodles(Breath(Point(40.0, 300.0), 80.0), wide)
  first_letters = dabs(inside)
  cross_hello(edit inside)
  inside.bring_out_doodles(whole_breath, wide)
  expect first_letters.size > 100 and dabs(inside).filter(dab => dab.x < 400.0) == first_letters

  inside.take_back(0)
  inside.bring_out_doodles(whole_breath, wide)
  expect Set.of(dabs(inside).map(dab => "{dab}")) == Set.of(usual_dabs(wide).map(dab => "{dab}"))
  cross_hello(edit inside)
  before = copy inside
  inside.bring_out_doodles(whole_breath, wide)
  expect inside == before
}

test "a doodle that resizing has hidden from a breath can still make way" {
  var inside = opened(tall)
  inside.bring_out_doodles(whole_breath, Frame.fitting(640.0, 200.0))
  expect dabs(inside).is_empty()
  draw(edit inside, 0, Point(160.0, 500.0), Point(320.0, 500.0))
  inside.bring_out_doodles(whole_breath, tall)
  expect inside.doodles.map(doodle => doodle.area == doodle.usual) == [true, false]
  expect dabs(inside).size == usual_dabs(tall).size
}
