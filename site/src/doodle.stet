// One of the earlier passenger's drawings. None of its oil is on the glass until a breath reaches
// all of it, so until then it can make way for the visitor, and no ghost has to be erased.
import ./breath { Breath }
import ./finger { Tip }
import ./frame { Frame }
import ./point { Point }
import ./rect { Rect, shifting_keeps_inside }
import ./room { Obstacle }
import ./stroke { Stroke }

pub const dab_radius = Tip.little_finger.radius

pub type Doodle {
  pub readonly usual: Rect,
  // This is its usual rectangle, unless it has come out somewhere else.
  pub readonly area: Rect,
  // Its dabs of oil, until it comes out.
  pub readonly hidden: List<Point>,
}
  claim every dab in @hidden { not @area.leaves_out(dab) }

  // It comes out whole or not at all.
  claim every method { @hidden.is_empty() or identical(self, old self) }

pub fn Doodle.new(lines: [List<Point>]) -> Doodle {
  hidden = lines.flat_map(points => Stroke { radius: dab_radius, points }.dabs())
  usual = Rect.around(hidden, dab_radius)
  Doodle { usual, area: usual, hidden }
}

// Returns the dabs that a breath brings out. It keeps clear of the visitor's `touches`, and of
// what's `reserved` too if it has to move.
pub fn Doodle.come_out(
  edit self,
  breath: Breath,
  frame: Frame,
  touches: [Obstacle],
  reserved: [Obstacle],
) -> List<Point> {
  spec is_in_the_way = any obstacle in touches { not obstacle.is_clear_of(old @area) }

  // What comes out is in a rectangle that's clear of those touches. Until then, nothing is settled.
  claim every dab in result { not @area.leaves_out(dab) }
  claim if result.is_empty() {
    identical(self, old self)
  } else {
    @hidden.is_empty() and every obstacle in touches { obstacle.is_clear_of(@area) }
  }

  // It moves only if it has to, only before it has come out, and only to a place that fits.
  claim identical(@area, old @area)
    or (is_in_the_way and old @hidden.size > 0 and room.fits(@area, touches + reserved, frame))

  // No dab is lost, and the breath reaches every one. With nothing in the way, that's all it takes.
  claim result.size + @hidden.size == old @hidden.size
  claim every dab in result { reaches(breath, dab, frame) }
  claim if not is_in_the_way and every dab in old @hidden { reaches(breath, dab, frame) } {
    identical(result, old @hidden)
  }

  if @hidden.is_empty() { return [] }
  var area = @area, dabs = @hidden
  if not touches.all(obstacle => obstacle.is_clear_of(area)) {
    step = room.find(area, touches + reserved, frame) else return []
    prove every dab in dabs { not area.shifted(step).leaves_out(dab + step) } by {
      shifting_keeps_inside(area, dab, step)
    }

    (area, dabs) = (area.shifted(step), dabs.map(dab => dab + step))
  }

  if not dabs.all(dab => reaches(breath, dab, frame)) { return [] }
  (@area, @hidden) = (area, [])
  dabs
}

// Whether all of a dab, out to its rim, is both under the breath and in the picture.
fn reaches(breath: Breath, dab: Point, frame: Frame) -> Bool {
  corner = Point(dab_radius, dab_radius)
  frame.shows(dab - corner)
    and frame.shows(dab + corner)
    and dab.distance_to(breath.center) + dab_radius <= breath.reach
}
