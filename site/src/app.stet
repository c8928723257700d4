import router
import widgets/shortcuts
import widgets/toasts
import widgets/tooltips

import ./car
import ./commands
import ./dashboard { Dashboard }
import ./help { Help }
import ./opening
import ./picture { Picture }

task read_link {
  restart on router.fragment()

  await opening.read_link(router.fragment())
}

task doodle {
  run while not car.has_been_cleaned

  await opening.doodle()
}

view Page() {
  var listener = shortcuts.Listener()

  <main
    class="dark"
    on.keydown={
      if not event.repeat and @listener.press(event, commands.keyed) is some(command) {
        commands.run(command)
      }
    }
  >
    <Picture/>
    <Dashboard/>
    if commands.shows_help { <Help/> }
    <toasts.ToastList/>
    <tooltips.Tooltips/>
  </main>
}
