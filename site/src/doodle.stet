// One of the earlier passenger's drawings. None of its oil is on the glass until a breath reaches
// it, so until then it can make way for the visitor, and no ghost ever has to be erased.
import ./breath { Breath }
import ./finger { Tip }
import ./frame { Frame }
import ./point { Point }
import ./rect { Rect, shifting_keeps_inside }
import ./room { Obstacle }
import ./stroke { Stroke }

pub const dab_radius = Tip.little_finger.radius

pub type Doodle {
  pub readonly usual: Rect,
  // This is its usual rectangle, unless it has begun to come out somewhere else.
  pub readonly area: Rect,
  // The dabs of oil that no breath has brought out yet.
  pub readonly hidden: List<Point>,
  pub readonly has_shown: Bool = false,
}
  claim every dab in @hidden { not @area.leaves_out(dab) }

  // It comes out whole or not at all.
  claim every method { @hidden.is_empty() or identical(self, old self) }

pub fn Doodle.new(lines: [List<Point>]) -> Doodle {
  hidden = lines.flat_map(points => Stroke { radius: dab_radius, points }.path(1.5))
  usual = Rect.around(hidden, dab_radius)
  Doodle { usual, area: usual, hidden }
}

// Returns the dabs that a breath brings out. It keeps clear of the visitor's `drawing`, and of
// what's `reserved` too if it has to move.
pub fn Doodle.come_out(
  edit self,
  breath: Breath,
  frame: Frame,
  drawing: [Obstacle],
  reserved: [Obstacle],
) -> List<Point> {
  spec is_in_the_way = any obstacle in drawing { not obstacle.is_clear_of(old @area) }

  // What comes out is in a rectangle that's clear of the drawing. Until then, nothing is settled.
  claim every dab in result { not @area.leaves_out(dab) }
  claim if result.is_empty() {
    identical(self, old self)
  } else {
    @has_shown and every obstacle in drawing { obstacle.is_clear_of(@area) }
  }

  // It moves only if it has to, only before it has shown, and only to a place that fits.
  claim identical(@area, old @area)
    or (is_in_the_way and not old @has_shown and room.fits(@area, drawing + reserved, frame))

  // No dab is lost, and with nothing in the way, a breath brings out just those that it reaches.
  claim result.size + @hidden.size == old @hidden.size
  claim is_in_the_way or identical(result, (old @hidden).filter(dab => reaches(breath, dab, frame)))

  var area = @area, dabs = @hidden
  if not drawing.all(obstacle => obstacle.is_clear_of(area)) {
    // What has shown is a ghost, and ghosts last, so the rest has to wait where it is.
    if @has_shown { return [] }
    step = room.find(area, drawing + reserved, frame) else return []
    prove every dab in dabs { not area.shifted(step).leaves_out(dab + step) } by {
      shifting_keeps_inside(area, dab, step)
    }

    (area, dabs) = (area.shifted(step), dabs.map(dab => dab + step))
  }

  shown = dabs.filter(dab => reaches(breath, dab, frame))
  if shown.is_empty() { return [] }
  (@area, @has_shown) = (area, true)
  @hidden = dabs.filter(dab => not reaches(breath, dab, frame))
  shown
}

// What the window hides isn't seen, so it's left free to move.
fn reaches(breath: Breath, dab: Point, frame: Frame) -> Bool {
  frame.shows(dab) and dab.distance_to(breath.center) < breath.reach
}
