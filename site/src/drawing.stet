// All that's on the inside of the glass, before it's put there or while it's kept for Undo.
import ./frame { glass_side }
import ./inside { Inside }
import ./sketch { Sketch }
import ./stroke { Stroke }

pub data Drawing { inside: Inside, sketch: Sketch, is_unread_message: Bool }

// Fresh fog, with no ghosts.
pub fn Drawing.blank() -> Drawing {
  Drawing { inside: Inside(glass_side), sketch: Sketch(), is_unread_message: false }
}

pub fn Drawing.of_message(strokes: [Stroke]) -> Drawing {
  var drawing = Drawing { ..Drawing.blank(), is_unread_message: true }
  drawing.inside.leave_ghosts(strokes)
  drawing
}

// Whether it has no ghost, no doodle, and no stroke even to put back, so that it's no loss if it's
// thrown away.
pub fn Drawing.is_blank(self) -> Bool {
  @sketch.drawn == 0 and @inside.doodles.is_empty() and @inside.glass.pane.oil.all(oil => oil == 0)
}

pub fn Drawing.lift_fingers(edit self) {
  for id in @inside.fingers.keys() { @inside.lift(id) }
  @sketch.finish_all()
}
