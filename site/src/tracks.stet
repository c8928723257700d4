// Which parts of the drips' tracks go with a stroke that's taken back. A track goes wherever its
// drip touched the stroke, unless it ran straight across: in from elsewhere, and soon out again.
import ./glass { track_share }
import ./grid { Patch, Side }
import ./history { Mark }
import ./stencil { Stencil }

// To cross a level stroke, a drip falls twice the sum of their radii. This allows for some slant.
const radii_to_cross = 2.5

// A step on the stroke counts as going across it, until it's shown not to.
type Course = elsewhere | across(longest_fall: F64) | along

// A drip's move from one cell to another, which is at `index` among the marks. Marks don't say
// whose they are, so a drip is followed from one step's `to` to a later step's `from`.
data Step { index: Int, from: Int, to: Int, y: F64, course: Course }

// Says which marks a drip made as it ran along the stroke. `area` holds all that's near that.
pub fn along(marks: [Mark], stroke: Int, area: Patch, side: Side) -> List<Bool> {
  claim result.size == marks.size
    and every i, mark in marks { not result[i] or mark.cause is :drip(_, _) }

  var steps = steps_in(marks, stroke, area, side)
  check_ways_in(edit steps)
  check_ways_out(edit steps)
  var is_along = List.filled(marks.size, false)
  for step in steps { is_along[step.index] = step.course is :along }
  is_along
}

// Returns the steps in an area, oldest first. Each meets only as much of the stroke as was drawn.
fn steps_in(marks: [Mark], stroke: Int, area: Patch, side: Side) -> List<Step> {
  claim every step in result { marks.get(step.index)?.cause is some(:drip(_, _)) }

  var steps = List<Step>(), drawn = Stencil(side), stroke_radius: F64? = none
  for index, mark in marks {
    if mark.is_of(stroke) {
      drawn.add(mark.center, mark.radius, mark.patch)
      stroke_radius = mark.radius
    }

    :drip(from, to) = mark.cause else continue
    if not mark.patch.overlaps(area) { continue }
    bead_radius = mark.radius / track_share
    course = if stroke_radius is some(radius) and drawn.touches(mark.center, bead_radius) {
      Course.across(radii_to_cross * (radius + bead_radius))
    } else {
      Course.elsewhere
    }

    steps.push(Step { index, from, to, y: mark.center.y, course })
  }

  steps
}

// A drip isn't crossing if it began on the stroke, or has fallen too far since it met it.
fn check_ways_in(edit steps: [Step]) {
  claim every i, step in steps { step.index == (old steps)[i].index }

  // For each cell that a drip from elsewhere has reached, its y when it was last off the stroke.
  var came_in_at = Map<Int, F64>()
  for edit step in steps {
    if step.course is :across(longest_fall) {
      if came_in_at.get(step.from) is some(y) and step.y - y <= longest_fall {
        came_in_at[step.to] = y
      } else {
        step.course = :along
      }
    } else {
      came_in_at[step.to] = step.y
    }
  }
}

// Nor has it crossed unless it came out again, which is found by following it back from the end.
fn check_ways_out(edit steps: [Step]) {
  claim every i, step in steps { step.index == (old steps)[i].index }

  var leading_out = Set<Int>()
  for edit step in reverse steps {
    if step.course is :across(_) and not leading_out.has(step.to) { step.course = :along }
    if step.course is not :along { leading_out.add(step.from) }
  }
}
