// All that has touched the glass, in order. From it, any part of the glass can be worked out again
// as it would be without one stroke.
import ./pane { Patch }
import ./point { Point }

// After four minutes, the mist shows nothing of a breath or a drip.
const ticks_remembered = 14_400

const ticks_to_settle = 120

pub type Cause =
  // A finger clears the mist and leaves oil. Only the visitor's strokes have a number.
  | finger(stroke: Int?)
  // A ghost that nobody was seen to draw is only oil.
  | ghost
  | breath
  // A drip only clears the mist. It's marked each time that it goes from one cell to another.
  | drip(from: Int, to: Int)

// One touch of a disc, whose cells are all in `patch`.
pub data Mark { cause: Cause, center: Point, radius: F64, patch: Patch, tick: Int }

pub fn Mark.is_oily(self) -> Bool { @cause is :finger(_) | :ghost }

pub fn Mark.is_of(self, stroke: Int) -> Bool {
  @cause is :finger(some(number)) and number == stroke
}

pub type History {
  // How many ticks have passed.
  pub readonly now: Int = 0,
  // A page copies a list in each event that changes it, so new marks wait in a short one.
  settled: List<Mark> = [],
  recent: List<Mark> = [],
}

pub fn History.new() -> History { History {} }

pub fn History.marks(self) -> List<Mark> { @settled + @recent }

pub fn History.add(edit self, cause: Cause, center: Point, radius: F64, patch: Patch) {
  @recent.push(Mark { cause, center, radius, patch, tick: @now })
}

pub fn History.tick(edit self) {
  @now += 1
  if @now % ticks_to_settle != 0 { return }
  oldest = @now - ticks_remembered
  @settled.append(replace(edit @recent, []))
  @settled.retain(mark => mark.is_oily() or mark.tick >= oldest)
}

// Drips make most of the marks, so those that a breath has hidden for good aren't kept.
pub fn History.forget_drips(edit self, center: Point, radius: F64, older_than: Int) {
  latest = @now - older_than
  @settled.retain(
    mark => mark.cause is not :drip(_, _)
      or mark.tick >= latest
      or mark.center.distance_to(center) > radius
  )
}

// Puts other marks in place of all that it has.
pub fn History.rewrite(edit self, take marks: List<Mark>) { (@settled, @recent) = (marks, []) }
