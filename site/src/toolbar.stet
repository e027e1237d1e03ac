import icons
import ./icon_button { IconButton }
import ./workspace

pub view Toolbar() {
  <header>
    <h1>"Pixel Format Plumbing"</h1>
    <p class="muted">"Wire up a compositor, and find the conversions that it's missing."</p>
    <div class="tools">
      <IconButton
        label="Undo"
        icon={icons.undo_2}
        disabled={not workspace.history.can_undo()}
        on.click={workspace.undo_change()}
      />
      <IconButton
        label="Redo"
        icon={icons.redo_2}
        disabled={not workspace.history.can_redo()}
        on.click={workspace.redo_change()}
      />
    </div>
  </header>
}
