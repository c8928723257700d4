// What happens by itself when the page opens.
import widgets/toasts

import ./car
import ./drawing { Drawing }
import ./heart
import ./message
import ./undo { Displaced }

pub fn read_link(fragment: Str) {
  if fragment.is_empty() { return }
  await until car.is_framed
  match open_message(fragment) {
    some(displaced) =>
      undo.offer(displaced, "The link's message has replaced what was on the glass.")
    none => toasts.show(
      "This link's message can't be read. It may have been cut short.",
      kind: :warning,
      duration: 10s,
    )
  }
}

// Puts a link's message on the glass, and returns what was there, or none if it can't be read.
fn open_message(fragment: Str) -> Displaced? {
  // An address that isn't a whole message never changes what's on the glass.
  claim if not message.is_whole(fragment) {
    result is none
      and identical(car.windshield.inside, old car.windshield.inside)
      and identical(car.sketch, old car.sketch)
  }

  strokes = try message.decode(fragment)
  car.swap(Drawing.of_message(message.fitted(strokes, car.frame)))
}

pub fn play() {
  await until car.is_framed
  car.hide_doodles()
  await draw_heart()
}

fn draw_heart() {
  for stroke in heart.strokes() {
    await sleep(300ms)
    car.press_for_heart(stroke.points[0])
    for point in stroke.path(5.0) {
      await sleep(16ms)
      car.drag_for_heart(point)
    }

    car.lift_for_heart()
  }
}
