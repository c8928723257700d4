// Reads what a mouse, a pen or a finger does on the canvas, and passes it to the car.
import browser

import ./car
import ./double_press
import ./focus
import ./point { Point }

const main_button = 0
const right_button = 2

pub fn press(event: PointerEvent) {
  if double_press.is_second(event) { return }
  focus.take_from_buttons()

  // On a Mac, a click with Control held is a right click.
  if event.button == right_button or event.ctrl {
    car.puff(place_of(event))
  } else if event.button == main_button {
    car.press(event.id, place_of(event))
  }
}

pub fn follow(event: PointerEvent) {
  latest = browser.event_of(event.handle)?.as<browser.PointerEvent>() else panic("it's a move")

  // A release isn't always reported, as when another button is still held.
  if not is_pressing(latest) { return release(event) }
  for move in moves_in(latest) {
    x = event.x + (move.client_x - latest.client_x)
    y = event.y + (move.client_y - latest.client_y)
    car.drag(event.id, place_of(PointerEvent { ..event, x, y }))
  }
}

pub fn release(event: PointerEvent) { car.lift(event.id) }

// `buttons` has a bit for each button that's held. The lowest is for a mouse's main button, or for
// a pen or a finger that's touching.
fn is_pressing(event: browser.PointerEvent) -> Bool { (event.buttons & 1) != 0 }

// The browser joins all the moves since the last frame into one event, which on a busy page may be
// a whole stroke. An old browser, or one on an insecure address, doesn't say what they were.
fn moves_in(event: browser.PointerEvent) -> List<browser.PointerEvent> {
  if not event.supports("getCoalescedEvents") { return [event] }
  moves = event.get_coalesced_events()
  if moves.is_empty() { [event] } else { moves }
}

fn place_of(event: PointerEvent) -> Point {
  car.frame.at(event.x / event.width, event.y / event.height)
}
