// The dialog in which a converter is described. A new one starts with no name.
import widgets/dialog
import ../rules/converter { Converter, Cost, curve_advice }
import ../rules/format { Alpha, Curve, Depth, Pattern }
import ../workspace

pub view ConverterForm(original: Converter, on.close) {
  var name = original.name
  var cost: Cost? = original.cost
  var takes = original.takes
  var gives = original.gives
  var has_tried = false

  live described: Converter? = @cost.map(it => Converter(@name.trim(), it, @takes, @gives))
  live problem: Text? = if @name.is_blank() {
    "Give it a name."
  } else if @name.trim() != original.name
      and workspace.diagram.converters.any(it => it.name == @name.trim()) {
    "Another converter has that name."
  } else if @cost is none {
    "Give it a cost."
  } else if @gives == Pattern {} {
    "Choose at least one thing that it changes."
  } else if @described is some(it) and it.changes_curve_of_any_alpha() {
    "It changes the curve, so choose what alpha it takes. {curve_advice}"
  } else {
    none
  }

  fn save() {
    @has_tried = true
    if @problem is not none { return }
    converter = @described else return
    workspace.put_converter(
      if original.name.is_empty() { converter.name } else { original.name },
      converter,
    )
    on.close()
  }

  fn delete() {
    workspace.remove_converter(original.name)
    on.close()
  }

  <dialog.AlertDialog aria-label="Converter" on.close={on.close()}>
    <form on.submit={save()}>
      <h2>
        if original.name.is_empty() { "New converter" } else { "Edit converter" }
      </h2>
      <div class="parts">
        <label class="name">"Converter name" <input autofocus value={edit @name}/></label>
        <label>"Cost to run" <input inputmode="numeric" value={edit @cost}/></label>
      </div>
      <PatternFields verb="Takes" open_label="any" pattern={edit @takes}/>
      <PatternFields verb="Gives" open_label="unchanged" pattern={edit @gives}/>
      if not original.name.is_empty() {
        <small class="muted">
          "Changing or deleting it does the same in every wire that has it."
        </small>
      }
      if @has_tried and @problem is some(problem) { <p class="danger" role="alert">{problem}</p> }
      <footer>
        if not original.name.is_empty() {
          <button type="button" class="danger" on.click={delete()}>"Delete"</button>
        }
        <button type="button" on.click={on.close()}>"Cancel"</button>
        <button class="primary">"Save"</button>
      </footer>
    </form>
  </dialog.AlertDialog>
}

view PatternFields(verb: Str, open_label: Str, edit pattern: Pattern) {
  <div class="parts">
    <label>
      "{verb} curve"
      <select value={edit @pattern.curve}>
        <option value="">{open_label}</option>
        for curve in Curve.all { <option value={curve.name}>{curve.label}</option> }
      </select>
    </label>
    <label>
      "{verb} depth"
      <select value={edit @pattern.depth}>
        <option value="">{open_label}</option>
        for depth in Depth.all { <option value={depth.name}>{depth.label}</option> }
      </select>
    </label>
    <label>
      "{verb} alpha"
      <select value={edit @pattern.alpha}>
        <option value="">{open_label}</option>
        for alpha in Alpha.all { <option value={alpha.name}>{alpha.label}</option> }
      </select>
    </label>
  </div>
}
