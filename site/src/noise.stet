// Numbers that look random, but depend only on their arguments. So the simulation carries no
// generator, and the same strokes always give the same drips.

// Returns a number from 0 up to 1.
pub fn scatter(a: Int, b: Int) -> F64 {
  var bits = (u32.wrap(a) *% 0x9e3779b1) ^ (u32.wrap(b) *% 0x85ebca77) ^ 0x27d4eb2f
  bits = (bits ^ (bits >> 16)) *% 0x7feb352d
  bits = (bits ^ (bits >> 15)) *% 0x846ca68b
  F64(bits ^ (bits >> 16)) / 4294967296.0
}

// Returns a number from 0 up to 1 that drifts smoothly, with about one bump for each unit moved.
pub fn smooth(x: F64, y: F64) -> F64 {
  column = x.floor().to_int_clamped(-1_000_000, 1_000_000)
  row = y.floor().to_int_clamped(-1_000_000, 1_000_000)
  across = ease(x - x.floor())
  upper = blend(scatter(column, row), scatter(column + 1, row), across)
  lower = blend(scatter(column, row + 1), scatter(column + 1, row + 1), across)
  blend(upper, lower, ease(y - y.floor()))
}

pub fn blend(from: F64, to: F64, share: F64) -> F64 { from + (to - from) * share }

// Goes from 0 to 1 as `share` does, starting and ending gently.
pub fn ease(share: F64) -> F64 {
  t = share.clamp(0.0, 1.0)
  t * t * (3.0 - 2.0 * t)
}
