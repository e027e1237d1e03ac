// Opens and downloads a diagram, along with its list of converters.
import browser
import icons { Icon }
import json
import widgets/toasts
import ./board/viewport
import ./rules/diagram { Diagram }
import ./rules/diagram_file { read_diagram, write_diagram }
import ./workspace

// A new key replaces the field, so that the same file can be chosen twice.
var files_read = 0

action open_file(file: File) {
  queue if running

  text = await Files.read_text(file)
  @files_read += 1
  Window.focus("open")
  if read_diagram(text else "") is some(diagram) {
    if await workspace.open(:file(diagram)) { viewport.show_all() }
  } else {
    toasts.show("That file isn't a diagram from this page.", kind: :error)
  }
}

fn download(diagram: Diagram, file_name: Str) {
  Files.download(File([json.pretty(write_diagram(diagram))], file_name))
}

pub view FileButtons() {
  <label class="button ghost">
    <Icon name={icons.folder_open}/>
    "Open"
    <input
      type="file"
      id="open"
      class="sr-only"
      key={@files_read}
      on.change={for file in event.files { open_file(file) }}
    />
  </label>
  <button class="ghost" on.click={download(workspace.diagram, "plumbing.json")}>
    <Icon name={icons.download}/>"Download"
  </button>
}

pub view DownloadReplaced() {
  if workspace.replaced is some(diagram) {
    <button on.click={download(diagram, "plumbing-replaced.json")}>
      <Icon name={icons.download}/>"Download replaced diagram"
    </button>
  }
}
