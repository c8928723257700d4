// The traffic lights and the cars that obey them. It all repeats, and follows from the time alone.
import ./noise { ease }
import ./street { Hue, Light, Place }

// These are in seconds from when the light turns red.
const turns_green = 11.0
const turns_amber = 22.0
const cycle_seconds = 25.0

// Each is the place of a signal's middle lamp.
pub const signals = [Place(2.5, 3.3, 9.0), Place(-7.4, 2.7, 16.0)]
pub const lamp_spacing = 0.72

pub fn lights(seconds: F64) -> List<Light> {
  time = seconds.floor_mod(cycle_seconds)
  signals.flat_map(signal => signal_lamps(signal, time)) + [0.0, 1.0, 2.0].flat_map(
    rank => car_ahead(rank, time) + oncoming_car(rank, time) + crossing_car(rank, time)
  )
}

// Whether a signal stands in front of a light, which would otherwise look like one of its lamps.
pub fn hides(light: Light) -> Bool {
  signals.any(signal => {
    offset = (light.at - signal.seen_at()) / signal.cells_per_meter()
    offset.x.abs() < 0.65 and offset.y.abs() < 2.0 * lamp_spacing
  })
}

// A lamp that's off still shows faintly.
fn signal_lamps(signal: Place, time: F64) -> List<Light> {
  lamps = [
    (Hue.red, 1.0, between(0.0, turns_green, time)),
    (Hue.amber, 0.0, between(turns_amber, cycle_seconds, time)),
    (Hue.green, -1.0, between(turns_green, turns_amber, time)),
  ]

  lamps.map(
    ((hue, step, strength)) => Place { ..signal, up: signal.up + step * lamp_spacing }.light(
      hue,
      max(strength, 0.09),
      width: 0.46,
      glow: 1.7,
    )
  )
}

// It's 1 between two times and 0 outside them, with a quick fade at each.
fn between(start: F64, end: F64, time: F64) -> F64 {
  ease((time - start) / 0.3) * ease((end - time) / 0.3)
}

// A car passes on the left, brakes for the red light, and pulls away at the green one.
fn car_ahead(rank: F64, time: F64) -> List<Light> {
  braking = between(0.0, turns_green + rank, time)
  pair_of_lamps(
    Place(-1.5 - 0.3 * rank, 0.8, 17.0 - 5.0 * rank + past_its_stop(rank, time)),
    :red,
    0.5 + 0.35 * braking,
  )
}

fn oncoming_car(rank: F64, time: F64) -> List<Light> {
  place = Place(-5.2 + 0.2 * rank, 0.7, 30.0 + 9.0 * rank - past_its_stop(rank, time))
  pair_of_lamps(place, if rank == 1.0 { :warm } else { :white }, 0.5 * ease(time / 2.0))
}

// Returns how many meters a car is beyond the place where it waits. `rank` is its place in line.
fn past_its_stop(rank: F64, time: F64) -> F64 {
  until_stop = max(3.5 + 1.6 * rank - time, 0.0)
  since_start = max(time - (turns_green + 0.6 + rank), 0.0)
  0.8 * since_start * since_start - 1.3 * until_stop * until_stop
}

// Cars cross the junction while the light is red. From the side, each shows a lamp at either end.
fn crossing_car(rank: F64, time: F64) -> List<Light> {
  heading = if rank == 1.0 { -1.0 } else { 1.0 }
  front = heading * 9.0 * (time - 3.5 - 2.3 * rank)
  ahead = 23.0 - 1.5 * heading
  [
    Place(front, 0.7, ahead).light(:white, 0.7, width: 0.4, glow: 1.0),
    Place(front - 4.0 * heading, 0.8, ahead).light(:red, 0.6, width: 0.3, glow: 0.7),
  ]
}

// The lamps fade in the distance, and as they pass out of sight beside the viewer.
fn pair_of_lamps(car: Place, hue: Hue, strength: F64) -> List<Light> {
  visibility = ease((car.ahead - 2.0) / 2.0) * ease((90.0 - car.ahead) / 50.0)
  if visibility == 0.0 { return [] }
  [-0.7, 0.7].map(
    side => Place { ..car, right: car.right + side }.light(
      hue,
      strength * visibility,
      width: 0.28,
      glow: 0.9,
    )
  )
}
