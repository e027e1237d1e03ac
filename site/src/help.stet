import icons
import widgets/dialog
import widgets/shortcuts
import ./commands { commands }
import ./icon_button { IconButton }

pub view Help() {
  var is_open = false

  <IconButton label="Help" icon={icons.info} on.click={@is_open = true}/>
  if @is_open {
    <dialog.Dialog aria-label="How it works" on.close={@is_open = false}>
      <h2>"How it works"</h2>
      <p>
        <strong>"Wire it. "</strong>
        "Drag from the dot on a stage's right to a socket on another's left. A blend's upper socket "
        "is its top layer. Click a stage to declare its format, or a wire to edit its converters."
      </p>
      <p>
        <strong>"Mend it. "</strong>
        "A red socket has a mismatch on its wire. Dashed converters are the cheapest chain from "
        "your list, and go in when you click them. Whatever has a yellow name reduces bit depth."
      </p>
      <p>
        <strong>"Check it. "</strong>
        "The result is what your stages would draw, misreadings and rounding included. The "
        "reference is the same scene in linear light at full precision. Point at either to read a pixel."
      </p>
      <p>"The arrow keys move the stage, the board or the probe, whichever has the focus."</p>
      <shortcuts.Sheet commands={commands}/>
      <footer><button on.click={@is_open = false}>"Got it"</button></footer>
    </dialog.Dialog>
  }
}
