// The sheet that explains the page, and lists its keys.
import widgets/dialog
import widgets/shortcuts

import ./commands

pub view Help() {
  <dialog.Dialog aria-label="How the glass works" on.close={commands.close_help()}>
    <h2 tabindex="-1" autofocus>"How the glass works"</h2>
    <p>
      <strong>"Draw. "</strong>
      "Your finger pushes the mist aside as beads. They merge, and one that outweighs the grip of "
      "the glass will run, along a wet track if it can find one."
    </p>
    <p>
      <strong>"Take back a slip. "</strong>
      "Take back removes your latest stroke, with its beads and its ghost, and then the one "
      "before. Put back draws them again, until you draw something new."
    </p>
    <p>
      <strong>"Breathe. "</strong>
      "The fog comes back, and with it the ghost of all that was drawn there. With a mouse, a "
      "right click breathes on one spot."
    </p>
    <p>
      <strong>"Try the wipers. "</strong>
      "They're on the outside, so they clear the rain and never your drawing."
    </p>
    <p>
      <strong>"Send a secret. "</strong>
      "That copies a link to all that you've drawn and kept since the glass was last cleaned. "
      "Whoever opens it sees only fog, until they breathe."
    </p>
    <p class="keys">
      "To draw by keyboard, Tab to the glass, hold Space and use the arrow keys. Enter breathes on "
      "that spot, and F8 goes to Undo when it's offered."
    </p>
    <shortcuts.Sheet class="keys" commands={commands.keyed}/>
    <footer>
      <button class="primary" on.click={commands.close_help()}>"Back to the glass"</button>
    </footer>
  </dialog.Dialog>
}
