// The settings of whatever is selected on the board.
import icons
import ../icon_button { IconButton }
import ../workspace
import ./stage_settings { StageSettings }

pub view Inspector() {
  if workspace.selection is some(:stage(id)) and workspace.diagram.stages.get(id) is some(stage) {
    <Frame key={id} title={stage.kind.label()} noun="stage">
      <StageSettings id={id} stage={stage}/>
    </Frame>
  }
}

view Frame(title: Str, noun: Str, children: view()) {
  task come_into_view { Window.scroll_into_view("inspector") }

  <section id="inspector" aria-label="Selected {noun}">
    <header>
      <h2>{title}</h2>
      <IconButton
        label="Delete {noun}"
        icon={icons.trash_2}
        on.click={workspace.delete_selection()}
      />
      <IconButton label="Close" icon={icons.x} on.click={workspace.select(none)}/>
    </header>
    children()
  </section>
}
