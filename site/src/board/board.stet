// The board that the diagram is drawn on.
import ../workspace
import ./layout { inlet_point, outlet_point }
import ./pipe { Legend }
import ./stage_box { StageBox }
import ./wires { Fittings, Pipes, Run }

live runs = workspace.diagram.wires.map((socket, wire) => {
  source = workspace.diagram.stage(wire.from)
  start = outlet_point(source.place)
  end = inlet_point(workspace.diagram.stage(socket.stage).place, socket.inlet)
  Run { socket, wire, format: source.format, start, end }
})

pub view Board() {
  <section class="diagram" aria-label="Diagram">
    <div id="board">
      <div class="sheet">
        <svg aria-hidden="true">
          for run in @runs { <Pipes run={run}/> }
        </svg>
        for run in @runs { <Fittings run={run}/> }
        for id, stage in workspace.diagram.stages key id { <StageBox id={id} stage={stage}/> }
      </div>
    </div>
    <Legend/>
  </section>
}
