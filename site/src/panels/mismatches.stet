// The wires that need attention, each with its proposed chain.
import ../rules/cautions { cautions }
import ../rules/converter { total_cost }
import ../rules/findings { Finding }
import ../rules/spoiling { ends_of }
import ../rules/wording { problem_text, proposal_note, wire_name }
import ../workspace
import ./chain_list { ChainList }

pub view Mismatches() {
  live can_mend =
    workspace.report.findings.any(it => it.fault is not none and it.proposal is not none)
  live inserted_cost = workspace.diagram.wires.values().sum(wire => total_cost(wire.chain))

  <div class="entries" tabindex="-1">
    <div class="spread">
      <span class="muted" id="inserted-cost">"Inserted converters cost {@inserted_cost}"</span>
      if @can_mend {
        <button class="primary" on.click={workspace.insert_all_chains()}>
          "Insert all chains"
        </button>
      }
    </div>
    if workspace.diagram.wires.is_empty() {
      <p class="muted">"There are no wires to check yet."</p>
    } else if workspace.report.mismatch_count == 0 {
      <p class="all-clear">"Every wire carries a format that its socket accepts."</p>
    }
    for finding in workspace.report.findings { <Mismatch finding={finding}/> }
    <Cautions texts={cautions(workspace.diagram)}/>
  </div>
}

view Cautions(texts: [Text]) {
  if texts.is_empty() { return }
  <article class="entry cautions">
    <h3>"Also worth a look"</h3>
    for i, text in texts key i { <p>{text}</p> }
  </article>
}

view Mismatch(finding: Finding) {
  name = wire_name(workspace.diagram, finding.socket)

  <article class="entry finding" class.fault={finding.fault is not none}>
    <h3>
      <button class="plain" on.click={workspace.select(:wire(finding.socket))}>{name}</button>
    </h3>
    <p>{problem_text(workspace.diagram, finding)}</p>
    if finding.proposal is some(chain) {
      verb = if finding.wire.chain.is_empty() {
        "Insert"
      } else if chain.is_empty() {
        "Remove"
      } else {
        "Replace"
      }
      <ChainList ends={ends_of(workspace.diagram, finding.socket)} chain={chain}/>
      <div class="spread">
        <strong>
          if chain.is_empty() {
            "It needs no converters"
          } else {
            "Cheapest chain: {total_cost(chain)}"
          }
        </strong>
        <button
          class="small"
          aria-label="{verb} chain on {name}"
          on.click={workspace.insert_proposal(finding.socket)}
        >
          "{verb} chain"
        </button>
      </div>
    }
    if proposal_note(workspace.diagram, finding) is some(note) {
      <small class="muted note">{note}</small>
    }
  </article>
}
