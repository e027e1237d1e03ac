// A stage as it's drawn on the board.
import ../format_tag { FormatTag }
import ../rules/diagram { Socket }
import ../rules/stage { Kind, Stage }
import ../swatches/image_canvas { ImageCanvas }
import ../workspace
import ./dragging
import ./layout { inlet_offset, stage_height, stage_width }
import ./viewport

const key_step = 16.0

fn caption(kind: Kind) -> Text {
  match kind {
    :scale(zoom) => "Scale to {zoom}%"
    :blend(opacity) if opacity < 100 => "Blend at {opacity}%"
    else => kind.label()
  }
}

// As a drag does, this selects the stage and leaves the view where it is.
fn nudge(id: Int, right: F64, down: F64) {
  if workspace.selection != :stage(id) { workspace.select(:stage(id)) }
  viewport.hold_still()
  workspace.edit_stage(id, it => it.place = it.place.moved(right, down), burst: :moving)
}

// Each part that can be dragged has an empty on.pointermove, which makes it hold on to the pointer.
// The moves themselves bubble up to the board.
pub view StageBox(id: Int, stage: Stage) {
  live place = dragging.place_of(id, stage.place)
  live is_lossy =
    workspace.report.losses.any(it => it.socket.stage == id and it.is_stage(workspace.diagram))

  <div
    class="stage"
    style.left="{@place.x}px"
    style.top="{@place.y}px"
    style.width="{stage_width}px"
    style.height="{stage_height}px"
  >
    <button
      class="plain face"
      id="stage-{id}"
      aria-pressed={workspace.selection == :stage(id)}
      on.click={workspace.select(:stage(id))}
      on.keydown.left.prevent={nudge(id, -key_step, 0.0)}
      on.keydown.right.prevent={nudge(id, key_step, 0.0)}
      on.keydown.up.prevent={nudge(id, 0.0, -key_step)}
      on.keydown.down.prevent={nudge(id, 0.0, key_step)}
      on.pointerdown={dragging.grab(:stage(id), event)}
      on.pointermove={}
    >
      <small>{caption(stage.kind)}</small>
      <strong class.lossy={@is_lossy}>{stage.title()}</strong>
      if workspace.swatches.get(id) is some(swatch) {
        <ImageCanvas image={swatch.result} aria-hidden="true"/>
      }
      <FormatTag format={stage.format}/>
    </button>
    for inlet in stage.kind.inlets() {
      <SocketDot socket={Socket(id, inlet)} stage={stage}/>
    }
    if stage.kind.has_outlet() {
      <span
        class="port outlet curve-{stage.format.curve.name}"
        id="outlet-{id}"
        style.top="{inlet_offset(:main)}px"
        on.pointerdown={dragging.grab(:outlet(id), event)}
        on.pointermove={}
      ></span>
    }
  </div>
}

view SocketDot(socket: Socket, stage: Stage) {
  live is_mismatch =
    workspace.report.findings.any(it => it.socket == socket and it.state is :mismatch(_))

  <button
    class="plain port socket"
    aria-label="{stage.title()}, {socket.inlet.label}"
    id="socket-{socket.stage}-{socket.inlet.name}"
    class.wired={workspace.diagram.wires.has(socket)}
    class.faulty={@is_mismatch}
    style.top="{inlet_offset(socket.inlet)}px"
    data-tip="The {socket.inlet.label} takes {stage.takes(socket.inlet).label()}"
    on.click={if workspace.diagram.wires.has(socket) { workspace.select(:wire(socket)) }}
    on.pointerdown={dragging.grab(:socket(socket), event)}
    on.pointermove={}
  ></button>
}
