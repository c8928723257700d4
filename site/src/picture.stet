// The canvas: it follows the pointer, runs the clock, and has each frame painted.
import browser

import ./car
import ./double_press
import ./frame { Frame }
import ./inside { ticks_per_second }
import ./keyboard
import ./paint/fog { Fog }
import ./paint/layer
import ./paint/painter { Painter }
import ./point { Point }

const tick_ms = 1000.0 / F64(ticks_per_second)

// A hidden tab gets no frames, so a longer gap than this counts as this long.
const longest_frame_ms = 100.0

// Nearly everything is blurred, so more pixels than this would only cost time.
const most_pixels_per_cell = 3.2

const main_button = 0
const right_button = 2

pub view Picture() {
  <div class="picture">
    <canvas
      id="picture"
      role="application"
      tabindex="0"
      aria-label="A foggy windshield at night. To draw on it, hold Space and use the arrow keys."
      on.mount={await animate(element)}
      on.pointerdown={touch(event)}
      on.pointermove={follow(event)}
      on.pointerup={car.lift(event.id)}
      on.pointercancel={car.lift(event.id)}
      on.contextmenu={event.prevent_default()}
      // A click mustn't focus the canvas, or the next shortcut would show the keyboard's finger.
      on.mousedown={event.prevent_default()}
      on.keydown={keyboard.hold(event)}
      on.keyup={keyboard.release(event.key)}
      on.blur={keyboard.release_all()}
    ></canvas>
    <div
      class="fingertip"
      style.left="{100.0 * keyboard.position.x}%"
      style.top="{100.0 * keyboard.position.y}%"
    ></div>
    <div class="hint" role="status">
      if car.hint is some(hint) { <p key={hint.name}>{hint.words}</p> }
    </div>
  </div>
}

fn touch(event: PointerEvent) {
  if double_press.is_second(event) { return }

  // The canvas doesn't take the focus, so a button would keep it, and Enter would press that again.
  if document.active_element is some(focused) and focused.id != "picture" { focused.blur() }

  // On a Mac, a click with Control held is a right click.
  if event.button == right_button or event.ctrl {
    car.puff(place_of(event))
  } else if event.button == main_button {
    car.press(event.id, place_of(event))
  }
}

fn follow(event: PointerEvent) {
  latest = browser.event_of(event.handle)?.as<browser.PointerEvent>() else panic("it's a move")

  // A release isn't always reported, as when another button is still held.
  if latest.buttons % 2 == 0 { return car.lift(event.id) }
  for move in moves_in(latest) {
    x = event.x + (move.client_x - latest.client_x)
    y = event.y + (move.client_y - latest.client_y)
    car.drag(event.id, place_of(PointerEvent { ..event, x, y }))
  }
}

// The browser joins all the moves since the last frame into one event, which on a busy page may be
// a whole stroke. An old browser, or one on an insecure address, doesn't say what they were.
fn moves_in(event: browser.PointerEvent) -> List<browser.PointerEvent> {
  if not event.supports("getCoalescedEvents") { return [event] }
  moves = event.get_coalesced_events()
  if moves.is_empty() { [event] } else { moves }
}

fn place_of(event: PointerEvent) -> Point {
  car.frame.at(event.x / event.width, event.y / event.height)
}

fn animate(canvas: HTMLCanvasElement) {
  fog = Fog()
  start = await Window.next_frame()
  var simulated_to = start
  loop {
    (width, height) = size_in_pixels(canvas)
    car.set_frame(Frame.fitting(width, height))
    painter = Painter(canvas, car.frame, min(width / car.frame.width, most_pixels_per_cell), fog)
    wiped_before = layer.wiped_canvases
    while size_in_pixels(canvas) == (width, height) and layer.wiped_canvases == wiped_before {
      painter.paint(car.windshield, (simulated_to - start) / 1000.0)
      now = await Window.next_frame()
      simulated_to = catch_up(max(simulated_to, now - longest_frame_ms), now)
    }
  }
}

// Runs the ticks that are due, and returns the time that they reach. Rounding to the nearest tick
// gives a 60 Hz screen one in every frame, even though its frames are a little uneven.
fn catch_up(from: F64, to: F64) -> F64 {
  // How many there are depends on nothing but the clock.
  claim car.tick.calls.size == max(((to - from) / tick_ms).round().to_int_clamped(), 0)

  ticks = ((to - from) / tick_ms).round()
  for _ in 0..ticks.to_int_clamped() { car.tick() }
  from + ticks * tick_ms
}

fn size_in_pixels(canvas: HTMLCanvasElement) -> (F64, F64) {
  ratio = window.device_pixel_ratio
  (F64(max(canvas.client_width, 1)) * ratio, F64(max(canvas.client_height, 1)) * ratio)
}
