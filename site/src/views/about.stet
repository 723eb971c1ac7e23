import icons { Icon }
import widgets/dialog
import widgets/shortcuts
import ../state/keys

pub view About() {
  var is_open = false

  <button class="ghost small" on.click={@is_open = true}><Icon name={icons.info}/>"About"</button>
  if @is_open {
    <dialog.Dialog aria-labelledby="about-title" on.close={@is_open = false}>
      // Otherwise the focus would start on Close, and the dialog would scroll down to it.
      <h2 id="about-title" tabindex="-1" autofocus>"A rush that never arrives"</h2>
      <p>
        "This is a Risset rhythm, after the composer Jean-Claude Risset. Five copies of your "
        "tables turn past the spoon, each twice as fast as the one outside it. They all speed up "
        "together. As the fastest fades away in the middle, a slow one slips in by the windows."
      </p>
      <p>"One turn is one bar. Each beat begins on a rug, and table 1's is gold."</p>
      <p>
        "When a ring gets crowded, the waiters put covers on its softest pieces. The others are "
        "struck just when they would have been. The piece with the red “Reserved” card is never "
        "covered. It can be any piece, so long as no other is stronger."
      </p>
      <shortcuts.Sheet commands={keys.commands}/>
      <footer><button on.click={@is_open = false}>"Close"</button></footer>
    </dialog.Dialog>
  }
}
