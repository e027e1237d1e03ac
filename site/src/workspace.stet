// The diagram that's open, and every way to change it.
import storage
import extra/undo
import widgets/dialog
import widgets/toasts
import ./pixels/swatch { make_swatches }
import ./rules/converter { Converter }
import ./rules/diagram { Diagram, Socket }
import ./rules/diagram_file { Parts, read_diagram }
import ./rules/examples { Example }
import ./rules/mend_more
import ./rules/mending
import ./rules/offers { Goal }
import ./rules/replacement { Question, Replacement }
import ./rules/report { Report }
import ./rules/stage { Stage }

pub type Selection = stage(Int) | wire(Socket)

// A run of small changes of one of these kinds, to one selection, is a single step to undo.
pub type Burst = typing | sliding | moving

// Earlier versions saved here. It's never written, and stands in until there's a newer save.
live earlier_save =
  storage.slot("diagram", Parts(Example.fringes.diagram()), from_text: read_checked_parts)

// This area outlasts a browser that's killed.
live saved = storage.slot(
  "diagram",
  @earlier_save.value,
  from_text: read_checked_parts,
  area: :unsent,
  on.outside_change: follow_other_tab(),
)

fn read_checked_parts(text: Str) -> Parts? { Parts(try read_diagram(text)) }

fn saved_diagram() -> Diagram {
  @saved.value.assembled() else panic("the parts are a diagram's")
}

pub var diagram = saved_diagram()
pub var history = undo.History<Diagram>.new()

// What the latest press of Replace took away. It's kept apart from the history, which forgets.
pub var replaced: Diagram? = none

pub var selection: Selection? = none
pub var tested_stage: Int? = none
var last_burst: Burst? = none

pub live report = Report(@diagram)

// Rendering is the slow part, so it isn't repeated when a stage is only moved or renamed.
live essentials = @diagram.essentials()
pub live swatches = make_swatches(@essentials)

// Makes one change that Undo can take back.
fn change(make_change: fn(edit Diagram), burst: Burst? = none) {
  var next = copy @diagram
  make_change(edit next)
  if next == @diagram { return }
  if burst is none or burst != @last_burst { @history.record(@diagram) }
  save(next)
  @last_burst = burst
}

fn save(next: Diagram) {
  show(next)
  @saved.set(Parts(next))
}

// The history is dropped, or Undo would erase the other tab's work.
fn follow_other_tab() {
  show(saved_diagram())
  @history.clear()
}

task report_damage {
  if @saved.is_unreadable or (@saved.found is none and @earlier_save.is_unreadable) {
    shown = if @earlier_save.found is none { "an example" } else { "an older one" }
    toasts.show("The saved diagram couldn't be read, so this is {shown}.", kind: :warning)
  }
}

// Ids are reused, so nothing may go on naming a stage or a wire that has gone.
fn show(next: Diagram) {
  @diagram = next
  @last_burst = none
  if @tested_stage is some(id) and not next.stages.has(id) { @tested_stage = none }
  if @selection is some(:stage(id)) and not next.stages.has(id) { @selection = none }
  if @selection is some(:wire(socket)) and not next.wires.has(socket) { @selection = none }
}

pub fn undo_change() {
  var next = copy @diagram
  if @history.undo(edit next) { save(next) }
}

pub fn redo_change() {
  var next = copy @diagram
  if @history.redo(edit next) { save(next) }
}

// No copy outlasts the page, so this asks first. It returns false if the answer is no.
fn replace_with(replacement: Replacement) -> Bool {
  if replacement.question(@diagram, @replaced is not none) is some(Question { title, detail }) {
    is_wanted = await dialog.confirm(title, detail: detail, accept: "Replace", is_destructive: true)
    if not is_wanted { return false }
    @replaced = @diagram
  }

  change(it => replacement.apply(edit it))
  true
}

// Returns false if the diagram was kept instead.
pub fn open(replacement: Replacement) -> Bool {
  if not await replace_with(replacement) { return false }
  select(none)
  @tested_stage = none
  true
}

pub fn insert_offer(socket: Socket, goal: Goal) {
  change(it => mending.insert_offer(edit it, socket, goal))
}

pub fn insert_all_chains(goal: Goal) { change(it => mending.insert_all_chains(edit it, goal)) }

pub fn mend_more_like(model: Socket) { change(it => mend_more.mend_more_like(edit it, model)) }

pub fn select(chosen: Selection?) {
  @selection = chosen
  @last_burst = none
}

pub fn test_stage(id: Int) { @tested_stage = id }

pub fn add_stage(stage: Stage) {
  var id = 0
  change(it => id = it.add_stage(stage))
  select(:stage(id))
}

pub fn edit_stage(id: Int, make_change: fn(edit Stage), burst: Burst? = none) {
  var stage = copy @diagram.stages.get(id) else return
  make_change(edit stage)
  change(it => it.replace_stage(id, stage), burst: burst)
}

pub fn connect(from: Int, socket: Socket) {
  change(it => it.connect(from, socket) catch refusal {
    toasts.show(refusal.message, kind: :warning)
  })
}

pub fn set_chain(socket: Socket, chain: [Converter]) { change(it => it.set_chain(socket, chain)) }

pub fn disconnect(socket: Socket) { change(it => it.disconnect(socket)) }

pub fn put_converter(name: Str, converter: Converter) {
  change(it => it.put_converter(name, converter))
}

pub fn remove_converter(name: Str) { change(it => it.remove_converter(name)) }

pub action restore_stock() {
  skip if running

  _ = await replace_with(:stock)
}

pub fn delete_selection() {
  match @selection else return {
    :stage(id) => change(it => it.remove_stage(id))
    :wire(socket) => disconnect(socket)
  }
}
