// The page's state, and all the ways to change it. Only `swap` replaces the drawing, and only
// `take_back` removes part of it. Each other public function claims that it does neither, and a new
// one should too.
import ./breath { Breath }
import ./drawing { Drawing }
import ./finger { Tip }
import ./frame { Frame }
import ./inside { Inside }
import ./point { Point }
import ./sketch { Sketch }
import ./undo { Displaced }
import ./windshield { Windshield, ticked_alone }
import ./wipers { Speed }

const puff_reach = 80.0

// No pointer has this id.
const heart_finger = -2

// What the visitor might try next.
pub table Hint | words: Str {
  draw         | "Draw in the fog with your finger."
  breathe      | "Now breathe on the glass, and see what comes back."
  message      | "Someone left you a message. Breathe on the glass."
}

// A pointer that's held down. It has a finger on the glass only while it's in the picture.
data Pointer { tip: Tip, at: Point }

var held = Map<Int, Pointer>()

pub var frame = Frame.fitting(1.0, 1.0)
pub var is_framed = false
pub var windshield = first_windshield()
pub var sketch = Sketch()
pub var tip = Tip.finger
pub var hint: Hint? = :draw

// Replacing the glass stops the opening for good, even if Undo then brings that glass back.
pub var is_opening_stopped = false

pub live wiper_speed = @windshield.outside.wipers.speed
pub live can_take_back = @sketch.kept > 0
pub live can_put_back = @sketch.kept < @sketch.drawn

// This is only for the page's start. Later, the glass is replaced by `swap`, so that it's kept.
fn first_windshield() -> Windshield { Windshield(Frame.fitting(1.0, 1.0)) }

pub fn set_frame(to: Frame) {
  claim identical(@windshield, old @windshield)

  (@frame, @is_framed) = (to, true)
}

pub fn choose_tip(chosen: Tip) {
  claim identical(@windshield, old @windshield)

  @tip = chosen
}

pub fn hide_doodles() {
  claim @windshield.inside.still_shows(old @windshield.inside)

  @windshield.inside.hide_doodles(@frame)
}

// These three draw the opening's heart. It's drawn whole, even if the window hides some of it, and
// is in no link.
pub fn press_for_heart(at: Point) {
  claim @windshield.inside.still_shows(old @windshield.inside) and identical(@sketch, old @sketch)
  claim @windshield.inside.water() == old @windshield.inside.water()

  @windshield.inside.press(heart_finger, :finger, at)
}

pub fn drag_for_heart(to: Point) {
  claim @windshield.inside.still_shows(old @windshield.inside) and identical(@sketch, old @sketch)
  claim @windshield.inside.water() == old @windshield.inside.water()

  @windshield.inside.drag(heart_finger, to)
}

pub fn lift_for_heart() {
  claim @windshield.inside.still_shows(old @windshield.inside) and identical(@sketch, old @sketch)
  claim @windshield.inside.water() == old @windshield.inside.water()

  @windshield.inside.lift(heart_finger)
}

pub fn press(id: Int, at: Point) {
  claim @windshield.inside.still_shows(old @windshield.inside)
  claim @windshield.inside.water() == old @windshield.inside.water()

  // A visitor's finger touches the glass, and adds to the link, only in the picture.
  claim before Inside.press(_, _, _, place, _) { (old @frame).shows(place) }
  claim @sketch.has_grown_within(@frame, old @sketch)

  lift(id)
  @held[id] = Pointer { tip: @tip, at }
  if @frame.shows(at) { start_stroke(id, @tip, at) }
}

pub fn drag(id: Int, to: Point) {
  claim @windshield.inside.still_shows(old @windshield.inside)
  claim @windshield.inside.water() == old @windshield.inside.water()

  // That goes for every move too, wherever the pointer is.
  claim before Inside.press(_, _, _, place, _) { (old @frame).shows(place) }
  claim before Inside.drag(_, _, place) { (old @frame).shows(place) }
  claim @sketch.has_grown_within(@frame, old @sketch)

  // A held pointer's finger ends up on the glass just when the pointer is in the picture.
  claim if old @held.has(id) { is_touching(id) == @frame.shows(to) }

  pointer = move_pointer(id, to) else return
  from = allow_for_resizing(id, pointer.at, to)
  (start, end) = @frame.part_shown(from, to) else return
  if not is_touching(id) { start_stroke(id, pointer.tip, start) }
  extend_stroke(id, end, not @frame.shows(to))
}

pub fn lift(id: Int) {
  claim @windshield.inside.still_shows(old @windshield.inside)
  claim @windshield.inside.water() == old @windshield.inside.water()

  _ = @held.swap_remove(id)
  @windshield.inside.lift(id)
  @sketch.finish(id)
}

fn is_touching(id: Int) -> Bool { @windshield.inside.fingers.has(id) }

// Returns the pointer as it was before, or none if it isn't held.
fn move_pointer(id: Int, to: Point) -> Pointer? {
  pointer = try @held.get(id)
  @held[id] = Pointer { ..pointer, at: to }
  pointer
}

// Returns where a move's line begins. Resizing may have hidden the pointer's last place, and then
// its finger leaves the glass. Or it may have uncovered one where the pointer drew nothing.
fn allow_for_resizing(id: Int, last: Point, to: Point) -> Point {
  if not @frame.shows(last) { @windshield.inside.slip_off(id) }
  if @frame.shows(last) and not is_touching(id) { to } else { last }
}

// The glass and the sketch are given each of the visitor's moves together, by these two.
fn start_stroke(id: Int, with_tip: Tip, at: Point) {
  stroke = @sketch.start(id, with_tip, at)
  @windshield.inside.press(id, with_tip, at, stroke: stroke)
  if @hint == Hint.draw { @hint = :breathe }
}

fn extend_stroke(id: Int, to: Point, is_leaving: Bool) {
  @windshield.inside.drag(id, to)
  @sketch.extend(id, to, is_leaving)
  if is_leaving { @windshield.inside.slip_off(id) }
}

pub fn take_back() {
  // The latest stroke leaves the link and the glass together, and no pointer goes on drawing.
  claim @sketch.kept == max(old @sketch.kept - 1, 0)
  claim Inside.take_back.calls.size == old @sketch.kept - @sketch.kept
  claim before Inside.take_back(_, stroke) { stroke == old @sketch.kept - 1 }
  claim if old @sketch.kept > 0 { @held.is_empty() }

  stroke = @sketch.take_back() else return
  edit inside = @windshield.inside
  for id in replace(edit @held, Map()).keys() { inside.lift(id) }
  inside.take_back(stroke)
}

// The finger goes where it went before, whatever the picture shows now.
pub fn put_back() {
  claim @sketch.kept == min(old @sketch.kept + 1, @sketch.drawn)
  claim @windshield.inside.still_shows(old @windshield.inside)
  claim @windshield.inside.water() == old @windshield.inside.water()

  parts = @sketch.put_back()
  @windshield.inside.redraw(parts)
}

// A deep breath starts low on the glass, and reaches past every corner of the frame.
pub fn breathe() {
  claim @windshield.inside.still_shows(old @windshield.inside) and identical(@sketch, old @sketch)

  center = @frame.at(0.5, 0.7)
  exhale(Breath(center, 1.15 * center.distance_to(@frame.area().top_left())))
}

pub fn puff(at: Point) {
  claim @windshield.inside.still_shows(old @windshield.inside) and identical(@sketch, old @sketch)

  exhale(Breath(at, puff_reach))
}

fn exhale(breath: Breath) {
  proved require breath.is_new()

  @windshield.inside.bring_out_doodles(breath, @frame)
  @windshield.inside.breathe(breath)
  if @hint != Hint.draw { @hint = none }
}

// Puts another drawing on the glass, and returns the one that was there.
pub fn swap(take drawing: Drawing) -> Displaced {
  claim identical(@windshield.inside, drawing.inside) and identical(@sketch, drawing.sketch)
  claim result.drawing.inside.still_shows(old @windshield.inside)
  claim result.drawing.sketch.has_the_strokes_of(old @sketch)

  var earlier = Drawing {
    inside: replace(edit @windshield.inside, drawing.inside),
    sketch: replace(edit @sketch, drawing.sketch),
    is_unread_message: @hint == Hint.message,
  }

  earlier.lift_fingers()
  @held = Map()
  @is_opening_stopped = true
  if earlier.is_unread_message { @hint = none }
  if drawing.is_unread_message { @hint = :message }
  Displaced(earlier)
}

pub fn set_wipers(speed: Speed) {
  claim @windshield.outside.wipers.speed == speed
  claim identical(@windshield.inside, old @windshield.inside) and identical(@sketch, old @sketch)

  @windshield.set_wipers(speed)
}

pub fn tick() {
  // The inside ages by just one tick, whatever the wipers are doing.
  claim identical(@windshield.inside, ticked_alone(old @windshield.inside))
  claim identical(@sketch, old @sketch)

  @windshield.tick(@frame)
}
