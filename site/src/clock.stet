// Turns the time between frames into the car's ticks. Times are in milliseconds.
import ./car
import ./inside { ticks_per_second }

const tick_ms = 1000.0 / F64(ticks_per_second)

// A hidden tab gets no frames, so a longer gap than this counts as this long.
const longest_frame_ms = 100.0

// Brings the car up to a new frame, and returns the time that it has reached.
pub fn advance(reached: F64, now: F64) -> F64 {
  catch_up(max(reached, now - longest_frame_ms), now)
}

// Runs the ticks that are due, and returns the time that they reach. Rounding to the nearest tick
// gives a 60 Hz screen one in every frame, even though its frames are a little uneven.
fn catch_up(from: F64, to: F64) -> F64 {
  // How many there are depends on nothing but the clock.
  claim car.tick.calls.size == max(((to - from) / tick_ms).round().to_int_clamped(), 0)

  ticks = ((to - from) / tick_ms).round()
  for _ in 0..ticks.to_int_clamped() { car.tick() }
  from + ticks * tick_ms
}
