import icons
import widgets/dialog
import widgets/shortcuts
import ./commands { commands }
import ./icon_button { IconButton }
import ./spoil_mark { SpoilMark }

pub view Help() {
  var is_open = false

  <IconButton label="Help" icon={icons.info} on.click={@is_open = true}/>
  if @is_open {
    <dialog.Dialog aria-label="How it works" on.close={@is_open = false}>
      // If the button took the focus, a phone would open this scrolled to its end.
      <h2 tabindex="-1" autofocus>"How it works"</h2>
      <p>
        <strong>"Wire it. "</strong>
        "Drag from the dot on a stage's right to a socket on another's left. A blend's upper socket "
        "is its top layer. Click a stage to declare its format, or a wire to edit its converters."
      </p>
      <p>
        <strong>"Mend it. "</strong>
        "A red socket has a mismatch on its wire. Dashed converters are the cheapest chain from "
        "your list, and go in when you click them. Whatever has a yellow name and a ▾ reduces bit depth."
      </p>
      <p>
        <strong>"Build it once. "</strong>
        "Click a wire that works and has converters, and Mend more like this gives a copy of its "
        "chain to each mismatch whose source gives the same format and whose socket takes the same. "
        "It leaves wires that work, and any that need transparency which the chain drops."
      </p>
      <p>
        <strong>"Keep it clean. "</strong>
        "A converter marked "
        <SpoilMark/>
        "spoils the picture: it gives fewer bits than both ends of its wire, or linear light in "
        "whole numbers where neither end has that in as few bits. A chain that works and has no such "
        "converter is clean, and the cheapest clean one is offered beside any that spoils. Insert "
        "all clean chains gives it to every wire that's a mismatch or spoils."
      </p>
      <p>
        <strong>"Check it. "</strong>
        "The result is what your stages would draw, misreadings and rounding included. The "
        "reference is the same scene in linear light at full precision. Point at either to read a pixel. "
        "A picture can hide a fault, so the verdict is green only if the wires before it are clean too."
      </p>
      <p>"The arrow keys move the stage, the board or the probe, whichever has the focus."</p>
      <shortcuts.Sheet commands={commands}/>
      <footer><button on.click={@is_open = false}>"Got it"</button></footer>
    </dialog.Dialog>
  }
}
