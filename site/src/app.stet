import widgets/tooltips

import ./dashboard { Dashboard }
import ./picture { Picture }

view Page() {
  <main class="dark">
    <Picture/>
    <Dashboard/>
    <tooltips.Tooltips/>
  </main>
}
