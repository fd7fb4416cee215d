// Explains why a brush walks, and lists the keys.
import widgets/dialog
import widgets/shortcuts
import ./editor_keys
import ./keys

pub view Help(on.close) {
  <dialog.Dialog class="help" aria-label="How a brush walks" on.close={on.close()}>
    <h2 tabindex="-1" autofocus>"How a brush walks"</h2>
    <p>
      "When the table squashes a slanted tuft, its tip " <b>"grips"</b>
      ", and shoves the tortoise away from the way that it's combed. As the table drops, the tuft is "
      <b>"lifted"</b>
      ", and springs back for another step. A tuft that's dragged harder than it can hold "
      <b>"slips"</b> "."
    </p>
    <p>
      "Long tufts wake to a slow rhythm, and short ones to a quick one. Comb each length its own way, and one tortoise has three gaits. Comb in a circle, and it spins. Nothing else steers it, not even lettuce."
    </p>
    <p>
      "The ring round each tuft shows what it's doing. The bench looks from below, so left and right are swapped there."
    </p>
    <h3>"Keys"</h3>
    <shortcuts.Sheet class="keys" commands={keys.commands}/>
    <p>
      "Tab reaches each tuft of a flipped tortoise. There the arrows comb it, and Enter uses the tool in hand."
    </p>
    <h3>"Keys for laying out a course"</h3>
    <shortcuts.Sheet class="keys" commands={editor_keys.commands}/>
    <button class="primary" on.click={on.close()}>"Back to the tortoises"</button>
  </dialog.Dialog>
}
