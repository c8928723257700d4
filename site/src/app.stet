import router
import widgets/shortcuts
import widgets/toasts
import widgets/tooltips

import ./car
import ./clock
import ./commands
import ./dashboard { Dashboard }
import ./double_press
import ./drawing { Drawing }
import ./erasing
import ./finger { Finger }
import ./glass { Glass }
import ./help { Help }
import ./history { History }
import ./inside { Inside }
import ./opening
import ./pane { Pane }
import ./picture { Picture }
import ./sketch { Sketch }
import ./undo
import ./windshield { Windshield }

// A drawing goes only by time, breath, cleaning or Take back. These claims cover every handler and
// task, and leave the wipers no way round those in car.stet and commands.stet. Time has one way in.
claim never uses Inside.tick except [Windshield.tick]
claim never uses Windshield.tick except [car.tick]
claim never uses car.tick except [clock.catch_up]

// The functions that replace the glass are reached only by Clean, opening a link, or their Undo.
claim never uses Windshield.new except [car.first_windshield]
claim never uses Inside.new except [Windshield.new, Drawing.blank]
claim never uses Drawing.blank except [commands.clean, opening.read_link]
claim never uses car.swap except [commands.clean, opening.read_link]
claim never uses commands.clean except [commands.run]

// Part of the glass is erased only by Take back, which takes the stroke out of the link too.
claim never uses Pane.restore except [erasing.erase]
claim never uses erasing.erase except [car.take_back]
claim never uses Sketch.take_back except [car.take_back]
claim never uses car.take_back except [commands.run]

// It works from the glass's history. Only these leave oil, and they claim to note it there.
claim never uses Pane.smear except [Glass.rub, Glass.leave_ghost, Glass.leave_doodle]
claim never uses History.rewrite except [erasing.erase]

// Only the page's first glass has doodles, and only a breath brings them out.
claim never uses Inside.hide_doodles except [opening.play]
claim never uses Glass.leave_doodle except [Inside.bring_out_doodles]
claim never uses Inside.bring_out_doodles except [car.exhale]

// Only these draw or add to a link. `press` and `drag` claim that it's all in the picture, Put back
// only repeats what they drew, and the heart is the opening's alone.
claim never uses Finger.press except [car.press, car.drag, car.put_back, car.press_for_heart]
claim never uses Finger.drag except [car.drag, car.put_back, car.drag_for_heart]
claim never uses car.press_for_heart except [opening.draw_heart]
claim never uses car.drag_for_heart except [opening.draw_heart]
claim never uses Sketch.put_back except [car.put_back]
claim never uses Sketch.start except [car.press, car.drag]
claim never uses Sketch.extend except [car.drag]

// Undo is the only button on a notice, which is how double_press.stet knows it.
claim never uses toasts.show_with_button except [undo.wait_for_undo]

task read_link {
  restart on router.fragment()

  await opening.read_link(router.fragment())
}

task play_opening {
  run while not car.is_opening_stopped

  await opening.play()
}

view Page() {
  var listener = shortcuts.Listener()

  <main
    class="dark"
    on.keydown={
      if not event.repeat and @listener.press(event, commands.keyed) is some(command) {
        commands.run(command)
      }
    }
  >
    <double_press.Guard>
      <Picture/>
      <Dashboard/>
      if commands.shows_help { <Help/> }
      <toasts.ToastList/>
      <tooltips.Tooltips/>
    </double_press.Guard>
  </main>
}
