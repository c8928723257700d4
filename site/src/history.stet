// All that has touched the glass, in order. From it, any part of the glass can be worked out again
// as it would be without one stroke.
import ./grid { Patch, coverage }
import ./pane { faintest_oil }
import ./point { Point }

// After four minutes, the mist shows nothing of a breath or a drip.
const ticks_remembered = 14_400

const ticks_to_settle = 120

pub type Cause =
  // A finger clears the mist and leaves oil. Only the visitor's strokes have a number.
  | finger(stroke: Int?)
  // A ghost that nobody was seen to draw is only oil.
  | ghost
  // A doodle's oil is left only when a breath brings it out, but looks as old as the glass.
  | doodle
  | breath
  // A drip only clears the mist. It's marked each time that it goes from one cell to another.
  | drip(from: Int, to: Int)

// One touch of a disc, whose cells are all in `patch`.
pub data Mark { cause: Cause, center: Point, radius: F64, patch: Patch, tick: Int }

pub fn Mark.is_oily(self) -> Bool { @cause is :finger(_) | :ghost | :doodle }

pub fn Mark.is_by_visitor(self) -> Bool { @cause is :finger(some(_)) }

pub fn Mark.is_of(self, stroke: Int) -> Bool {
  @cause is :finger(some(number)) and number == stroke
}

// Returns how much oil it left on a cell.
pub spec fn Mark.oil_at(self, column: Int, row: Int) -> u8 {
  if @is_oily() and @patch.has(column, row) {
    coverage(@center, @radius, u16(column), u16(row))
  } else {
    0
  }
}

// A cell's oil has the ghost of every one of these marks, and of nothing else.
pub spec fn is_ghost_of(oil: u8, marks: [Mark], column: Int, row: Int) -> Bool {
  (every mark in marks { oil >= min(mark.oil_at(column, row), faintest_oil) })
    and (oil == 0 or any mark in marks { oil <= mark.oil_at(column, row) })
}

pub type History {
  // How many ticks have passed.
  pub readonly now: Int = 0,
  // A page copies a list in each event that changes it, so new marks wait in a short one.
  settled: List<Mark> = [],
  recent: List<Mark> = [],
}
  // No ghost is forgotten, except by taking back its stroke.
  claim every method except [rewrite] {
    every mark in old @marks() { not mark.is_oily() or @has(mark) }
  }

pub fn History.new() -> History { History {} }

pub fn History.marks(self) -> List<Mark> { @settled + @recent }

pub spec fn History.has(self, mark: Mark) -> Bool {
  any other in @marks() { identical(other, mark) }
}

pub fn History.add(edit self, cause: Cause, center: Point, radius: F64, patch: Patch) {
  @recent.push(Mark { cause, center, radius, patch, tick: @now })
}

pub fn History.tick(edit self) {
  @now += 1
  if @now % ticks_to_settle != 0 { return }
  oldest = @now - ticks_remembered
  @settled.append(replace(edit @recent, []))
  @settled.retain(mark => mark.is_oily() or mark.tick >= oldest)
}

// Drips make most of the marks, so those that a breath has hidden for good aren't kept.
pub fn History.forget_drips(edit self, center: Point, radius: F64, older_than: Int) {
  latest = @now - older_than
  @settled.retain(
    mark => mark.cause is not :drip(_, _)
      or mark.tick >= latest
      or mark.center.distance_to(center) > radius
  )
}

// Puts other marks in place of all that it has.
pub fn History.rewrite(edit self, take marks: List<Mark>) { (@settled, @recent) = (marks, []) }
