// A finger that's moved with the arrow keys, and presses on the glass while Space is held. Enter
// breathes on the spot under it.
import ./car
import ./point { Point }

// No pointer has this id.
const finger_id = -3

const cells_per_step = 2.0

var held_keys = Set<Text>()

// Its x and y are shares of the way across and down the frame.
pub var position = Point(0.25, 0.25)

live heading = Point(axis("ArrowLeft", "ArrowRight"), axis("ArrowUp", "ArrowDown"))
live place = car.frame.at(@position.x, @position.y)

fn axis(backward: Str, forward: Str) -> F64 {
  F64(Int(@held_keys.has(forward)) - Int(@held_keys.has(backward)))
}

pub fn hold(event: KeyEvent) {
  if event.key == "Enter" and not event.repeat { return car.puff(@place) }
  if event.key != " " and not event.key.starts_with("Arrow") { return }

  // These are the browser's, and a Mac wouldn't report their release.
  if event.alt or event.ctrl or event.meta { return }
  event.prevent_default()
  if event.key == " " and not event.repeat { car.press(finger_id, @place) }
  @held_keys.add(event.key)
}

pub fn release(key: Str) {
  @held_keys.swap_remove(key)
  if key == " " { car.lift(finger_id) }
}

// A key that's let go while something else has the focus is never reported.
pub fn release_all() {
  @held_keys = Set<Text>()
  car.lift(finger_id)
}

task move {
  run while @heading.length() > 0.0

  loop {
    step = @heading * (cells_per_step / @heading.length())
    @position = Point(
      (@position.x + step.x / car.frame.width).clamp(0.0, 1.0),
      (@position.y + step.y / car.frame.height).clamp(0.0, 1.0),
    )

    car.drag(finger_id, @place)
    await sleep(16ms)
  }
}
