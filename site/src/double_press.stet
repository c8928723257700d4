// A double click or double tap on Undo counts as one. The button goes as soon as it's pressed, so
// the second press would land on whatever is there next: the glass, or another notice.
//
// There are two kinds of time stamp here, which can't be compared with each other. Stet's is on the
// page's clock, which a test simulates, so the half second is measured by that. But only one of the
// browser's own listeners can stop a click before a button hears it, and that gets just the
// browser's stamp.
import browser

import ./point { Point }

const longest_gap_ms = 500.0
const furthest_pixels = 10.0

// A notice's own button, as against its cross. app.stet claims that Undo is the only one.
const undo_button = ".toast button:not(.toast-dismiss)"

// It's in the window's pixels. Its time is when the hand made it, and not when the page heard it.
data Press { at: Point, page_ms: F64 }

var on_undo: Press? = none

// When the latest press was, if it was a second one.
var ignored_since_browser_ms: F64? = none

// Keeps a second press from focusing or clicking anything inside it. It hears a press only after
// the glass has, so that has to ask `is_second` for itself.
pub view Guard(children: view()) {
  <div style.display="contents" on.mount={listen(element)} on.pointerdown={note(event)}>
    children()
  </div>
}

pub fn is_second(event: PointerEvent) -> Bool {
  first = @on_undo else return false
  press = press_of(event)
  press.page_ms - first.page_ms <= longest_gap_ms
    and press.at.distance_to(first.at) <= furthest_pixels
}

fn press_of(event: PointerEvent) -> Press {
  Press { at: Point(event.client_x, event.client_y), page_ms: event.time_stamp }
}

fn note(event: PointerEvent) {
  pressed = browser.event_of(event.handle) else panic("it's being handled")
  if is_second(event) {
    @ignored_since_browser_ms = pressed.time_stamp
  } else {
    @ignored_since_browser_ms = none
    is_on_undo = pressed.target_element?.closest(undo_button) is not none
    if event.button == 0 and is_on_undo { @on_undo = press_of(event) }
  }
}

fn listen(guarded: HTMLElement) {
  guarded.on_mousedown(event => stop_if_ignored(event), capture: true)
  guarded.on_click(event => stop_if_ignored(event), capture: true)
}

// A key's click has no count, and on a busy page the first tap's may come after the second begins.
fn stop_if_ignored(event: MouseEvent) {
  if @ignored_since_browser_ms is some(since) and event.detail > 0 and event.time_stamp >= since {
    event.prevent_default()
    event.stop_propagation()
  }
}
