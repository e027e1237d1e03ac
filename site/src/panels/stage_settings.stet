// The fields in which a stage is declared.
import ../rules/diagram { Socket }
import ../rules/format { Alpha, Curve, Depth }
import ../rules/stage { Card, Inlet, Kind, Stage }
import ../workspace { edit_stage }

pub view StageSettings(id: Int, stage: Stage) {
  <label class="setting">
    "Name"
    <input value={stage.name} on.input={edit_stage(id, it => it.name = value, burst: :typing)}/>
  </label>
  <KindSetting id={id} kind={stage.kind}/>
  for inlet in stage.kind.inlets() { <SourceSetting socket={Socket(id, inlet)}/> }
  <Choices
    title="Curve"
    all={Curve.all}
    chosen={stage.format.curve}
    on.choose={edit_stage(id, it => it.format.curve = value)}
  >
    view label(curve) { {curve.label} }
  </Choices>
  <Choices
    title="Depth"
    all={Depth.all}
    chosen={stage.format.depth}
    on.choose={edit_stage(id, it => it.format.depth = value)}
  >
    view label(depth) { {depth.label} }
  </Choices>
  <Choices
    title="Alpha"
    all={Alpha.all}
    chosen={stage.format.alpha}
    on.choose={edit_stage(id, it => it.format.alpha = value)}
  >
    view label(alpha) { {alpha.label} }
  </Choices>
  if not stage.kind.inlets().is_empty() {
    <label class="any-depth">
      <input
        type="checkbox"
        checked={stage.reads_any_depth}
        on.change={edit_stage(id, it => it.reads_any_depth = checked)}
      />
      "Also reads other depths"
    </label>
  }
  if stage.is_opaque_blend() {
    <div class="socket-formats muted">
      <p>"The top layer takes {stage.takes(:top).label()} or opaque."</p>
      <p>"The bottom layer takes only {stage.takes(:bottom).label()}."</p>
    </div>
  }
}

view KindSetting(id: Int, kind: Kind) {
  fn slide_to(next: Kind) { edit_stage(id, it => it.kind = next, burst: :sliding) }

  match kind {
    :buffer(card) => <label class="setting">
      "Test picture"
      <select value={card} on.change={edit_stage(id, it => it.kind = :buffer(value))}>
        for choice in Card.all { <option value={choice.name}>{choice.label}</option> }
      </select>
    </label>
    :scale(zoom) => <label class="setting">
      "Zoom {zoom}%"
      <input
        type="range"
        aria-label="Zoom"
        min="25"
        max="400"
        step="5"
        value={zoom}
        on.input={slide_to(:scale(value))}
      />
    </label>
    :blend(opacity) => <label class="setting">
      "Opacity {opacity}%"
      <input
        type="range"
        aria-label="Opacity"
        min="0"
        max="100"
        step="5"
        value={opacity}
        on.input={slide_to(:blend(value))}
      />
    </label>
    :output => {}
  }
}

table source_label(inlet: Inlet) -> Str {
  :main   => "Input"
  :top    => "Top layer"
  :bottom => "Bottom layer"
}

// This wires a socket without dragging, and offers only the stages that can feed it.
view SourceSetting(socket: Socket) {
  live source = workspace.diagram.wires.get(socket)?.from

  <label class="setting">
    {source_label(socket.inlet)}
    <select
      value={@source}
      on.change={
        if value is some(id) { workspace.connect(id, socket) } else { workspace.disconnect(socket) }
      }
    >
      <option value="">"Not wired"</option>
      for id, stage in workspace.diagram.stages key id {
        if workspace.diagram.refusal(id, socket) is none {
          <option value={id}>{stage.title()}</option>
        }
      }
    </select>
  </label>
}

view Choices<T: Equal + Owned + Copy>(
  title: Str,
  all: [T],
  chosen: T,
  label: view(T),
  on.choose: T,
) {
  <div class="setting">
    {title}
    <div class="segmented" role="group" aria-label={title}>
      for i, choice in all key i {
        <button aria-pressed={choice == chosen} on.click={on.choose(choice)}>label(choice)</button>
      }
    </div>
  </div>
}
