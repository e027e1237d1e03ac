// The board that the diagram is drawn on.
import browser
import icons
import extra/gestures
import ../commands
import ../icon_button { IconButton }
import ../rules/spoiling { ends_of }
import ../workspace
import ./dragging
import ./layout { inlet_point, outlet_point, pipe_path }
import ./palette { Palette }
import ./pipe { Legend }
import ./stage_box { StageBox }
import ./viewport
import ./wires { Fittings, Pipes, Run }

live runs = workspace.diagram.wires.map((socket, wire) => {
  source = workspace.diagram.stage(wire.from)
  target = workspace.diagram.stage(socket.stage)
  start = outlet_point(dragging.place_of(wire.from, source.place))
  end = inlet_point(dragging.place_of(socket.stage, target.place), socket.inlet)
  finding = copy workspace.report.findings.first_where(it => it.socket == socket)
  Run { socket, wire, ends: ends_of(workspace.diagram, socket), start, end, finding }
})

var pointers = gestures.Pointers.new()

fn watch_size(board: HTMLElement) {
  ResizeObserver(_ => viewport.resize(F64(board.client_width), F64(board.client_height)))
    .observe(board)
}

fn press(event: KeyEvent) {
  viewport.press(event)
  commands.press_on_board(event)
}

fn move(event: PointerEvent) {
  dragging.follow(event)
  if @pointers.move(event) is some(motion) { viewport.follow(motion) }
}

fn lift(event: PointerEvent) {
  dragging.let_go(event)
  is_background_tap = @pointers.lift(event)
  if is_background_tap { workspace.select(none) }
}

fn cancel(event: PointerEvent) {
  dragging.cancel()
  @pointers.cancel(event)
}

pub view Board() {
  <section class="diagram" aria-label="Diagram">
    <div
      id="board"
      role="group"
      aria-label="Board"
      tabindex="0"
      on.mount={watch_size(element)}
      on.keydown={press(event)}
      on.pointerdown={if event.target_is_self { @pointers.press(event) }}
      on.pointermove={move(event)}
      on.pointerup={lift(event)}
      on.pointercancel={cancel(event)}
      on.wheel.prevent={viewport.follow(gestures.wheel(event))}
    >
      if workspace.diagram.stages.is_empty() {
        <p class="muted">
          "Add a window buffer and an output, then drag a wire from one's dot to the other's."
        </p>
      }
      <div
        class="sheet"
        style.translate="{viewport.placement.x}px {viewport.placement.y}px"
        style.scale="{viewport.placement.scale}"
      >
        <svg aria-hidden="true">
          for run in @runs { <Pipes run={run}/> }
        </svg>
        for run in @runs { <Fittings run={run}/> }
        for id, stage in workspace.diagram.stages key id { <StageBox id={id} stage={stage}/> }
        if dragging.loose_wire() is some((start, end)) {
          <svg aria-hidden="true"><path class="loose" d={pipe_path(start, end)}/></svg>
        }
      </div>
    </div>
    <div class="tray adding"><Palette/></div>
    <div class="tray zoom">
      <IconButton label="Zoom out" icon={icons.minus} on.click={viewport.zoom(0.8)}/>
      <IconButton label="Zoom in" icon={icons.plus} on.click={viewport.zoom(1.25)}/>
      <IconButton label="Show everything" icon={icons.scan} on.click={viewport.show_all()}/>
    </div>
    <Legend/>
  </section>
}
