// The settings of whatever is selected on the board.
import icons
import ../icon_button { IconButton }
import ../rules/wording { wire_name }
import ../workspace
import ./stage_settings { StageSettings }
import ./wire_settings { WireSettings }

pub view Inspector() {
  if workspace.selection is some(:stage(id)) and workspace.diagram.stages.get(id) is some(stage) {
    <Frame key={id} title={stage.kind.label()} noun="stage">
      <StageSettings id={id} stage={stage}/>
    </Frame>
  }
  if workspace.selection is some(:wire(socket))
      and workspace.diagram.wires.get(socket) is some(wire) {
    <Frame key={socket} title={wire_name(workspace.diagram, socket)} noun="wire">
      <WireSettings socket={socket} wire={wire}/>
    </Frame>
  }
}

view Frame(title: Str, noun: Str, children: view()) {
  task come_into_view { Window.scroll_into_view("inspector") }

  <section id="inspector" aria-label="Selected {noun}">
    <header>
      <h2>{title}</h2>
      <IconButton
        label="Delete {noun}"
        icon={icons.trash_2}
        on.click={workspace.delete_selection()}
      />
      <IconButton label="Close" icon={icons.x} on.click={workspace.select(none)}/>
    </header>
    children()
  </section>
}
