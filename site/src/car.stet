// The page's state, and all the ways to change it.
import ./finger { Tip }
import ./frame { Frame }
import ./point { Point }
import ./windshield { Windshield }
import ./wipers { Speed }

const puff_reach = 80.0

pub var frame = Frame.fitting(1.0, 1.0)
pub var windshield = Windshield(Frame.fitting(1.0, 1.0))
pub var tip = Tip.finger

pub live wiper_speed = @windshield.outside.wipers.speed

pub fn set_frame(to: Frame) { @frame = to }

pub fn choose_tip(chosen: Tip) { @tip = chosen }

pub fn press(id: Int, at: Point) { @windshield.inside.press(id, @tip, at) }

pub fn drag(id: Int, to: Point) { @windshield.inside.drag(id, to) }

pub fn lift(id: Int) { @windshield.inside.lift(id) }

// A deep breath starts low on the glass, and reaches past every corner of the frame.
pub fn breathe() {
  center = @frame.at(0.5, 0.7)
  @windshield.inside.breathe(center, 1.15 * center.distance_to(@frame.at(0.0, 0.0)))
}

pub fn puff(at: Point) { @windshield.inside.breathe(at, puff_reach) }

pub fn set_wipers(speed: Speed) { @windshield.set_wipers(speed) }

pub fn tick() { @windshield.tick(@frame) }
