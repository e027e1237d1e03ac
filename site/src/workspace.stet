// The diagram that's open, and every way to change it.
import extra/undo
import ./pixels/swatch { make_swatches }
import ./rules/depth_steps { depth_losses }
import ./rules/diagram { Diagram, Socket }
import ./rules/examples { Example }
import ./rules/findings { check_wires, insert_proposal }

pub var diagram = Example.fringes.diagram()
pub var history = undo.History<Diagram>.new()

pub live findings = check_wires(@diagram)
pub live mismatch_count = @findings.count(it => it.fault is not none)
pub live losses = depth_losses(@diagram)

// Rendering is the slow part, so it isn't repeated when a stage is only moved or renamed.
live essentials = @diagram.essentials()
pub live swatches = make_swatches(@essentials)

// Makes one change that Undo can take back.
fn change(make_change: fn(edit Diagram)) {
  var next = @diagram
  make_change(edit next)
  if next == @diagram { return }
  @history.record(@diagram)
  @diagram = next
}

pub fn undo_change() { @history.undo(edit @diagram) }

pub fn redo_change() { @history.redo(edit @diagram) }

pub fn open(other: Diagram) { change(it => it = other) }

pub fn insert_proposals(sockets: [Socket]) {
  change(it => for socket in sockets { insert_proposal(edit it, socket) })
}
