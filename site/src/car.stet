// The page's state, and all the ways to change it. Only `swap` replaces the drawing. Each other
// public function claims that it doesn't, and a new one should too.
import ./drawing { Drawing }
import ./finger { Tip }
import ./frame { Frame }
import ./inside { Inside }
import ./point { Point }
import ./sketch { Sketch }
import ./stroke { Stroke }
import ./undo { Displaced }
import ./windshield { Windshield, ticked_alone }
import ./wipers { Speed }

const puff_reach = 80.0

// The page draws its opening picture with this finger. No pointer has its id.
pub const unseen_finger = -2

// What the visitor might try next.
pub table Hint | words: Str {
  draw         | "Draw in the fog with your finger."
  breathe      | "Now breathe on the glass, and see what comes back."
  message      | "Someone left you a message. Breathe on the glass."
}

pub var frame = Frame.fitting(1.0, 1.0)
pub var is_framed = false
pub var windshield = first_windshield()
pub var sketch = Sketch()
pub var has_been_cleaned = false
pub var tip = Tip.finger
pub var hint: Hint? = :draw

pub live wiper_speed = @windshield.outside.wipers.speed

// This is only for the page's start. Later, the glass is replaced by `swap`, so that it's kept.
fn first_windshield() -> Windshield { Windshield(Frame.fitting(1.0, 1.0)) }

pub fn set_frame(to: Frame) {
  claim identical(@windshield, old @windshield)

  (@frame, @is_framed) = (to, true)
}

pub fn choose_tip(chosen: Tip) {
  claim identical(@windshield, old @windshield)

  @tip = chosen
}

pub fn leave_ghosts(strokes: [Stroke]) {
  claim @windshield.inside.still_shows(old @windshield.inside)

  @windshield.inside.leave_ghosts(strokes)
}

pub fn press(id: Int, at: Point) {
  claim @windshield.inside.still_shows(old @windshield.inside)

  // A visitor's finger touches the glass, and adds to the link, only in the picture.
  claim before Inside.press(_, _, _, place) { id == unseen_finger or (old @frame).shows(place) }
  claim @sketch.has_grown_within(@frame, old @sketch)

  if id == unseen_finger { return @windshield.inside.press(id, :finger, at) }
  @windshield.inside.press(id, @tip, at)
  @sketch.start(id, @tip.radius, at)
  if @hint == Hint.draw { @hint = :breathe }
}

pub fn drag(id: Int, to: Point) {
  claim @windshield.inside.still_shows(old @windshield.inside)

  // That goes for every move too, wherever the pointer is.
  claim before Inside.drag(_, _, place) { id == unseen_finger or (old @frame).shows(place) }
  claim @sketch.has_grown_within(@frame, old @sketch)

  @windshield.inside.drag(id, to)
  @sketch.extend(id, to)
}

pub fn lift(id: Int) {
  claim @windshield.inside.still_shows(old @windshield.inside)

  @windshield.inside.lift(id)
  @sketch.finish(id)
}

// A deep breath starts low on the glass, and reaches past every corner of the frame.
pub fn breathe() {
  claim @windshield.inside.still_shows(old @windshield.inside)

  center = @frame.at(0.5, 0.7)
  exhale(center, 1.15 * center.distance_to(@frame.at(0.0, 0.0)))
}

pub fn puff(at: Point) {
  claim @windshield.inside.still_shows(old @windshield.inside)

  exhale(at, puff_reach)
}

fn exhale(center: Point, reach: F64) {
  @windshield.inside.breathe(center, reach)
  if @hint != Hint.draw { @hint = none }
}

// Puts another drawing on the glass, and returns the one that was there.
pub fn swap(take drawing: Drawing) -> Displaced {
  claim identical(@windshield.inside, drawing.inside) and identical(@sketch, drawing.sketch)
  claim result.drawing.inside.still_shows(old @windshield.inside)
  claim identical(result.drawing.sketch.strokes, old @sketch.strokes)

  var earlier = Drawing {
    inside: replace(edit @windshield.inside, drawing.inside),
    sketch: replace(edit @sketch, drawing.sketch),
    is_unread_message: @hint == Hint.message,
  }

  earlier.lift_fingers()
  @has_been_cleaned = true
  if earlier.is_unread_message { @hint = none }
  if drawing.is_unread_message { @hint = :message }
  Displaced(earlier)
}

pub fn set_wipers(speed: Speed) {
  claim @windshield.outside.wipers.speed == speed
  claim identical(@windshield.inside, old @windshield.inside) and identical(@sketch, old @sketch)

  @windshield.set_wipers(speed)
}

pub fn tick() {
  // The inside ages by just one tick, whatever the wipers are doing.
  claim identical(@windshield.inside, ticked_alone(old @windshield.inside))
  claim identical(@sketch, old @sketch)

  @windshield.tick(@frame)
}
