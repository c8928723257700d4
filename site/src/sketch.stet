// A record of what the visitor has drawn, from which a link is made and a stroke is put back.
import ./finger { Tip }
import ./frame { Frame }
import ./point { Point }
import ./stroke { Stroke }

// Points that are closer together than this would only make the link longer.
const least_spacing = 4.0

// A stroke has a part for each time that its finger came into the picture.
pub data Part {
  // Strokes are numbered from 0, in the order that they began.
  stroke: Int,
  tip: Tip,
  // What goes in the link.
  line: Stroke,
  // Every place that the finger was moved to, so that it can go just the same way again.
  moves: List<Point>,
  ends_at_edge: Bool = false,
}

pub type Sketch {
  // These stay in the order that they began, even while some are taken back.
  parts: List<Part> = [],
  // How many strokes there are. The first `kept` are on the glass, and the rest can be put back.
  pub readonly drawn: Int = 0,
  pub readonly kept: Int = 0,
  // For each finger that hasn't let go, the index of its latest part.
  unfinished: Map<Int, Int> = Map(),
}
  claim 0 <= @kept <= @drawn and every part in @parts { part.stroke < @drawn }

  // No finger goes on drawing while a stroke is taken back.
  claim every _, index in @unfinished { @kept == @drawn and 0 <= index < @parts.size }

  // Only drawing changes a stroke, or forgets one that could be put back.
  claim every method except [start, extend] {
    identical(@parts, old @parts) and @drawn == old @drawn
  }

pub fn Sketch.new() -> Sketch { Sketch {} }

// Returns what goes in a link.
pub fn Sketch.lines(self) -> List<Stroke> {
  @parts.filter(part => part.stroke < @kept).map(part => part.line)
}

// It has the same strokes on the glass, and the same ones to put back.
pub spec fn Sketch.has_the_strokes_of(self, other: Sketch) -> Bool {
  identical(@parts, other.parts) and @kept == other.kept and @drawn == other.drawn
}

// Every earlier point is still in its line, and every new one is in the picture.
pub spec fn Sketch.has_grown_within(self, frame: Frame, earlier: Sketch) -> Bool {
  opaque

  claim if identical(self, earlier) { result }

  (lines, before) = (@lines(), earlier.lines())
  lines.size >= before.size and every i, line in lines {
    kept = if i < before.size { before[i].points.size } else { 0 }
    line.points.size >= kept and every j, point in line.points {
      if j < kept { identical(point, before[i].points[j]) } else { frame.shows(point) }
    }
  }
}

// Starts a part, and returns the number of its stroke. That's a new one if the finger had let go.
pub fn Sketch.start(edit self, id: Int, tip: Tip, at: Point) -> Int {
  claim every frame: Frame {
    if frame.shows(at) { @has_grown_within(frame, old self) }
  }

  // What was taken back doesn't return to the link, though its number is used again.
  claim @kept == @drawn and @lines().size == old @lines().size + 1

  stroke = if @unfinished.get(id) is some(index) { @parts[index].stroke } else { @kept }
  if stroke == @kept {
    @parts.retain(part => part.stroke < stroke)
    (@kept, @drawn) = (stroke + 1, stroke + 1)
  }

  @unfinished[id] = @parts.size
  @parts.push(Part { stroke, tip, line: Stroke { radius: tip.radius, points: [at] }, moves: [at] })
  stroke
}

// A stroke that leaves the picture has to reach the edge, however near its last point was.
pub fn Sketch.extend(edit self, id: Int, to: Point, is_leaving: Bool) {
  claim every frame: Frame {
    if frame.shows(to) { @has_grown_within(frame, old self) }
  }

  // That adds to any growth that came before it, as when a move both starts a part and extends it.
  claim every frame: Frame {
    every earlier: Sketch {
      if frame.shows(to) and (old self).has_grown_within(frame, earlier) {
        @has_grown_within(frame, earlier)
      }
    }
  }

  index = @unfinished.get(id) else return
  edit part = @parts[index]
  part.moves.push(to)
  part.ends_at_edge = is_leaving
  edit points = part.line.points
  gap = points[points.size - 1].distance_to(to)
  if gap >= least_spacing or (is_leaving and gap > 0.0) { points.push(to) }
}

pub fn Sketch.finish(edit self, id: Int) { _ = @unfinished.swap_remove(id) }

pub fn Sketch.finish_all(edit self) { @unfinished = Map() }

// Returns the number of the stroke that was taken back, if there was one.
pub fn Sketch.take_back(edit self) -> Int? {
  claim if old @kept == 0 {
    result is none and identical(self, old self)
  } else {
    result == @kept and @kept == old @kept - 1
  }

  // The link loses every part of that stroke, and nothing else.
  claim if result is some(stroke) {
    identical(
      @lines(),
      (old @parts)
        .filter(part => part.stroke < old @kept and part.stroke != stroke)
        .map(part => part.line),
    )
  }

  if @kept == 0 { return none }
  @finish_all()
  @kept -= 1
  @kept
}

// Returns the parts of the stroke that was put back, if there was one.
pub fn Sketch.put_back(edit self) -> List<Part> {
  claim @kept == min(old @kept + 1, @drawn)
  claim identical(result, @parts.filter(part => part.stroke == old @kept))

  if @kept == @drawn { return [] }
  stroke = @kept
  @kept += 1
  @parts.filter(part => part.stroke == stroke)
}

// Taking back any number of strokes, and then putting as many back, gives the very same link.
pub proof fn putting_back_undoes_taking_back(sketch: Sketch, count: Int) {
  require 0 <= count <= sketch.kept
  claim identical(there_and_back(sketch, count).lines(), sketch.lines())
}

// It's only for that claim.
fn there_and_back(take sketch: Sketch, count: Int) -> Sketch {
  require 0 <= count <= sketch.kept
  claim result.has_the_strokes_of(old sketch)

  for taken in 0..count {
    invariant sketch.kept == old sketch.kept - taken

    _ = sketch.take_back()
  }

  for returned in 0..count {
    invariant sketch.kept == old sketch.kept - count + returned

    _ = sketch.put_back()
  }

  sketch
}
