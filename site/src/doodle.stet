// One of the earlier passenger's drawings. None of its oil is on the glass until a breath reaches
// it, so until then it can make way for the visitor, and no ghost ever has to be erased.
import ./breath { Breath }
import ./finger { Tip }
import ./frame { Frame }
import ./point { Point }
import ./rect { Rect }
import ./room { Obstacle }
import ./stroke { Stroke }

pub const dab_radius = Tip.little_finger.radius

pub type Doodle {
  pub readonly usual: Rect,
  // This is its usual rectangle, unless it has begun to come out somewhere else.
  pub readonly area: Rect,
  // The dabs of oil that no breath has brought out yet.
  pub readonly hidden: List<Point>,
  pub readonly has_shown: Bool = false,
}

pub fn Doodle.new(lines: [List<Point>]) -> Doodle {
  hidden = lines.flat_map(points => Stroke { radius: dab_radius, points }.path(1.5))
  usual = Rect.around(hidden, dab_radius)
  Doodle { usual, area: usual, hidden }
}

// Returns the dabs that a breath brings out. It keeps clear of the visitor's `drawing`, and of
// what's `reserved` too if it has to move.
pub fn Doodle.come_out(
  edit self,
  breath: Breath,
  frame: Frame,
  drawing: [Obstacle],
  reserved: [Obstacle],
) -> List<Point> {
  if @hidden.is_empty() { return [] }
  step = @step_to_room(frame, drawing, reserved) else return []
  var shown = List<Point>(), hidden = List<Point>()
  for dab in @hidden {
    at = dab + step
    if frame.shows(at) and at.distance_to(breath.center) < breath.reach {
      shown.push(at)
    } else {
      hidden.push(at)
    }
  }

  if not shown.is_empty() {
    (@area, @hidden, @has_shown) = (@area.shifted(step), hidden, true)
  }

  shown
}

// Returns how far it has to move, or none if it has nowhere to come out.
fn Doodle.step_to_room(self, frame: Frame, drawing: [Obstacle], reserved: [Obstacle]) -> Point? {
  if drawing.all(obstacle => obstacle.is_clear_of(@area)) { return Point(0.0, 0.0) }

  // What has shown is a ghost, and ghosts last, so the rest has to wait where it is.
  if @has_shown { return none }
  room.find(@area, drawing + reserved, frame)
}
