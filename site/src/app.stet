import widgets/tooltips

import ./car
import ./dashboard { Dashboard }
import ./opening
import ./picture { Picture }

task open { await opening.play() }

view Page() {
  <main class="dark">
    <Picture/>
    <div class="hint" role="status">
      if car.hint is some(hint) { <p key={hint.name}>{hint.words}</p> }
    </div>
    <Dashboard/>
    <tooltips.Tooltips/>
  </main>
}
