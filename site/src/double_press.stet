// A double click or double tap on Undo counts as one. The button goes as soon as it's pressed, so
// the second press would land on whatever is there next: the glass, or another notice.
import browser

import ./point { Point }
import ./undo

const longest_gap_ms = 500.0
const furthest_pixels = 10.0

// It's in the window's pixels. Its time is when the hand made it, and not when the page heard it.
data Press { at: Point, ms: F64 }

var on_undo: Press? = none

// The browser's time stamp for the latest press, if that was a second one.
var ignored_since: F64? = none

fn press_of(event: PointerEvent) -> Press {
  Press { at: Point(event.client_x, event.client_y), ms: event.time_stamp }
}

pub fn is_second(event: PointerEvent) -> Bool {
  first = @on_undo else return false
  press = press_of(event)
  press.ms - first.ms <= longest_gap_ms and press.at.distance_to(first.at) <= furthest_pixels
}

// This has to hear every press on the page.
pub fn hear(event: PointerEvent) {
  pressed = browser.event_of(event.handle) else panic("it's being handled")
  if is_second(event) {
    @ignored_since = pressed.time_stamp
  } else {
    @ignored_since = none
    label = pressed.target_element?.closest("button")?.text_content
    if event.button == 0 and label == undo.label { @on_undo = press_of(event) }
  }
}

// Keeps a second press from focusing or clicking anything in the page.
pub fn guard(page: HTMLElement) {
  page.on_mousedown(event => stop_if_ignored(event), capture: true)
  page.on_click(event => stop_if_ignored(event), capture: true)
}

// A key's click has no count, and on a busy page the first tap's may come after the second begins.
fn stop_if_ignored(event: MouseEvent) {
  if @ignored_since is some(since) and event.detail > 0 and event.time_stamp >= since {
    event.prevent_default()
    event.stop_propagation()
  }
}
