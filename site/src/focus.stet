// What a press on the glass does to the keyboard's focus.
import browser

// A click mustn't focus the canvas, or the next shortcut would show the keyboard's finger.
pub fn keep_off_glass(mouse_down: PointerEvent) { mouse_down.prevent_default() }

// Since the canvas doesn't take the focus, a button would keep it, and Enter would press that
// again. The canvas keeps it if it was reached by Tab.
pub fn take_from_buttons() {
  if document.active_element is some(focused) and focused.id != "picture" { focused.blur() }
}
