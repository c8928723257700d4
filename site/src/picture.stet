// The canvas, with the keyboard's finger and the hint that lie over it.
import browser

import ./animation
import ./car
import ./focus
import ./keyboard
import ./pointers

pub view Picture() {
  <div class="picture">
    <canvas
      id="picture"
      role="application"
      tabindex="0"
      aria-label="A foggy windshield at night. To draw on it, hold Space and use the arrow keys."
      on.mount={await animation.play(element)}
      on.pointerdown={pointers.press(event)}
      on.pointermove={pointers.follow(event)}
      on.pointerup={pointers.release(event)}
      on.pointercancel={pointers.release(event)}
      on.contextmenu={event.prevent_default()}
      on.mousedown={focus.keep_off_glass(event)}
      on.keydown={keyboard.hold(event)}
      on.keyup={keyboard.release(event.key)}
      on.blur={keyboard.release_all()}
    ></canvas>
    <div
      class="fingertip"
      style.left="{100.0 * keyboard.position.x}%"
      style.top="{100.0 * keyboard.position.y}%"
    ></div>
    <div class="hint" role="status">
      if car.hint is some(hint) { <p key={hint.name}>{hint.words}</p> }
    </div>
  </div>
}
