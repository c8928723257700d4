// A record of what the visitor has drawn, from which a link is made.
import ./frame { Frame }
import ./point { Point }
import ./stroke { Stroke }

// Points that are closer together than this would only make the link longer.
const least_spacing = 4.0

pub type Sketch {
  pub readonly strokes: List<Stroke> = [],
  // For each finger that's down, the index of its stroke.
  unfinished: Map<Int, Int> = Map(),
}

pub fn Sketch.new() -> Sketch { Sketch {} }

// Every earlier point is still in its stroke, and every new one is in the picture.
pub spec fn Sketch.has_grown_within(self, frame: Frame, earlier: Sketch) -> Bool {
  opaque

  @strokes.size >= earlier.strokes.size and every i, stroke in @strokes {
    kept = if i < earlier.strokes.size { earlier.strokes[i].points.size } else { 0 }
    stroke.points.size >= kept and every j, point in stroke.points {
      if j < kept { identical(point, earlier.strokes[i].points[j]) } else { frame.shows(point) }
    }
  }
}

pub proof fn growth_adds_up(frame: Frame, first: Sketch, second: Sketch, third: Sketch) {
  claim if second.has_grown_within(frame, first) and third.has_grown_within(frame, second) {
    third.has_grown_within(frame, first)
  }
}

pub fn Sketch.start(edit self, id: Int, radius: F64, at: Point) {
  claim every frame: Frame {
    if frame.shows(at) { @has_grown_within(frame, old self) }
  }

  @unfinished[id] = @strokes.size
  @strokes.push(Stroke { radius, points: [at] })
}

// A stroke that leaves the picture has to reach the edge, however near its last point was.
pub fn Sketch.extend(edit self, id: Int, to: Point, is_leaving: Bool) {
  claim every frame: Frame {
    if frame.shows(to) { @has_grown_within(frame, old self) }
  }

  index = @unfinished.get(id) else return
  edit points = @strokes[index].points
  gap = points[points.size - 1].distance_to(to)
  if gap >= least_spacing or (is_leaving and gap > 0.0) { points.push(to) }
}

pub fn Sketch.finish(edit self, id: Int) { _ = @unfinished.swap_remove(id) }
