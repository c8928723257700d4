// The page's state, and all the ways to change it.
import ./finger { Tip }
import ./frame { Frame }
import ./point { Point }
import ./windshield { Windshield }

pub var frame = Frame.fitting(1.0, 1.0)
pub var windshield = Windshield(Frame.fitting(1.0, 1.0))
pub var tip = Tip.finger

pub fn set_frame(to: Frame) { @frame = to }

pub fn press(id: Int, at: Point) { @windshield.inside.press(id, @tip, at) }

pub fn drag(id: Int, to: Point) { @windshield.inside.drag(id, to) }

pub fn lift(id: Int) { @windshield.inside.lift(id) }

pub fn tick() { @windshield.tick(@frame) }
