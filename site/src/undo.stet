// The way back for a drawing that has been taken off the glass.
import widgets/toasts

import ./car
import ./drawing { Drawing }

// The compiler lets no code drop one of these, so each has to be passed to `offer`.
pub unique type Displaced { pub readonly drawing: Drawing } must finish

pub fn Displaced.new(take drawing: Drawing) -> Displaced { Displaced { drawing } }

// Blank glass isn't offered, or a second Clean would put a useless Undo in front of the real one.
pub fn offer(take displaced: Displaced, notice: Str) {
  Displaced { drawing } = take displaced
  if not drawing.is_blank() { wait_for_undo(drawing, notice) }
}

action wait_for_undo(drawing: Drawing, notice: Text) {
  overlap if running

  if await toasts.show_with_button(notice, "Undo", duration: 6s) {
    offer(car.swap(drawing), "What was on the glass before is back.")
  }
}
