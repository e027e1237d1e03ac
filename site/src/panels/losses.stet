// Every stage and converter that reduces bit depth.
import ../rules/depth_steps { Step, later_widening }
import ../rules/wording { wire_name }
import ../spoil_mark { SpoilNote }
import ../workspace

pub view Losses() {
  <div class="entries">
    if workspace.report.losses.is_empty() {
      <p class="all-clear">"No stage or inserted converter reduces bit depth."</p>
    } else {
      <p class="muted">
        "Each of these stages and inserted converters puts out fewer bits than it's given."
      </p>
    }
    for loss in workspace.report.losses key (loss.socket, loss.position) { <Loss loss={loss}/> }
  </div>
}

view Loss(loss: Step) {
  (from, to) = (loss.effect.input.depth, loss.effect.output.depth)

  <article class="entry depth-loss">
    <h3>
      <button class="plain" on.click={workspace.select(:wire(loss.socket))}>
        "{loss.name(workspace.diagram)}: {from.label} → {to.label}"
      </button>
    </h3>
    <div class="bits" aria-hidden="true">
      for bit in 0..from.bits { <span class.lost={bit >= to.bits}></span> }
    </div>
    <SpoilNote effect={loss.effect}/>
    <p>"On {wire_name(workspace.diagram, loss.socket)}."</p>
    if later_widening(workspace.diagram, loss) is some(later) {
      <p>
        "{later.name(workspace.diagram)} comes later, but its {later.effect.output.depth.bits} bits can't bring back what's lost here."
      </p>
    }
  </article>
}
