import icons { Icon }
import widgets/menus
import ./board/viewport
import ./file_buttons { DownloadReplaced, FileButtons }
import ./help { Help }
import ./icon_button { IconButton }
import ./rules/examples { Example }
import ./workspace

pub view Toolbar() {
  <header>
    <h1>"Pixel Format Plumbing"</h1>
    <p class="muted">"Wire up a compositor, and find the conversions that it's missing."</p>
    <DownloadReplaced/>
    <div class="tools">
      <ExampleMenu/>
      <FileButtons/>
      <IconButton
        label="Undo"
        icon={icons.undo_2}
        disabled={not workspace.history.can_undo()}
        on.click={workspace.undo_change()}
      />
      <IconButton
        label="Redo"
        icon={icons.redo_2}
        disabled={not workspace.history.can_redo()}
        on.click={workspace.redo_change()}
      />
      <Help/>
    </div>
  </header>
}

action open(example: Example) {
  skip if running

  if await workspace.open(:example(example)) { viewport.show_all() }
}

view ExampleMenu() {
  <menus.Menu class="ghost">
    view label() { "Examples" <Icon name={icons.chevron_down}/> }
    for example in Example.all {
      <menus.MenuItem on.click={open(example)}>
        <span class="example">
          <strong>{example.title}</strong><small class="muted">{example.summary}</small>
        </span>
      </menus.MenuItem>
    }
  </menus.Menu>
}
