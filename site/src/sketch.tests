type Hand = left | right
type Step = press(Hand) | come_back(Hand) | drag(Hand) | let_go(Hand) | take_back | put_back

// Each point's x is the step that drew it, so the model can sort lines into the order they began.
test "a sketch agrees with a stack of strokes, and a stack of those taken back" (
  steps: List<Step>,
) {
  var sketch = Sketch(), on_glass = List<List<Stroke>>(), taken = List<List<Stroke>>()
  var held = Map<Hand, Int>()
  for i, step in steps {
    at = Point(10.0 * F64(i), 0.0)
    dot = Stroke { radius: 8.0, points: [at] }
    match step {
      :press(hand) => {
        sketch.finish(Int(hand))
        expect sketch.start(Int(hand), :finger, at) == on_glass.size
        held[hand] = on_glass.size
        on_glass.push([dot])
        taken.clear()
      }
      :come_back(hand) => if held.get(hand) is some(stroke) {
        expect sketch.start(Int(hand), :finger, at) == stroke
        on_glass[stroke].push(dot)
      }
      :drag(hand) => {
        sketch.extend(Int(hand), at, false)
        if held.get(hand) is some(stroke) {
          on_glass[stroke][on_glass[stroke].size - 1].points.push(at)
        }
      }
      :let_go(hand) => {
        sketch.finish(Int(hand))
        _ = held.swap_remove(hand)
      }
      :take_back => {
        latest = on_glass.pop()
        expect sketch.take_back() == latest.map(_ => on_glass.size)
        if latest is some(lines) { taken.push(lines) }
        held = Map()
      }
      :put_back => {
        latest = taken.pop()
        expect sketch.put_back().map(part => part.line) == (latest else [])
        if latest is some(lines) { on_glass.push(lines) }
      }
    }

    expect sketch.lines() == on_glass.flat_map(lines => lines).sorted_by(line => line.points[0].x)
    expect sketch.kept == on_glass.size and sketch.drawn == on_glass.size + taken.size
  }
}

test "a stroke is put back with the short moves that a link leaves out" {
  var sketch = Sketch()
  moves = [Point(0.0, 0.0), Point(2.0, 0.0), Point(5.0, 0.0), Point(8.0, 0.0)]
  _ = sketch.start(1, :palm, moves[0])
  for to in moves[1..] { sketch.extend(1, to, false) }
  _ = sketch.take_back()
  [part] = sketch.put_back() else panic("there should be one part")
  expect part.moves == moves and part.tip == :palm and part.line.points == [moves[0], moves[2]]
}
