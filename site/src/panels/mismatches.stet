// The wires that need attention, each with the chains that it's offered.
import ../rules/cautions { cautions }
import ../rules/converter { total_cost }
import ../rules/findings { Finding }
import ../rules/mending { is_any_chain_due }
import ../rules/offers { Offer }
import ../rules/wording { problem_text, proposal_note, wire_name }
import ../workspace
import ./chain_list { ChainList }

pub view Mismatches() {
  live can_mend = is_any_chain_due(workspace.report.findings, :cheapest)
  live inserted_cost = workspace.diagram.inserted_cost()

  <div class="entries" tabindex="-1">
    <div class="spread">
      <span class="muted" id="inserted-cost">"Inserted converters cost {@inserted_cost}"</span>
      if @can_mend {
        <button class="primary" on.click={workspace.insert_all_chains(:cheapest)}>
          "Insert all chains"
        </button>
      }
    </div>
    if workspace.report.clean_cost is some(cost) {
      <div class="spread">
        <span class="muted" id="clean-cost">"With clean chains, the cost would be {cost}"</span>
        <button aria-describedby="clean-cost" on.click={workspace.insert_all_chains(:clean)}>
          "Insert all clean chains"
        </button>
      </div>
    }
    if workspace.diagram.wires.is_empty() {
      <p class="muted">"There are no wires to check yet."</p>
    } else if workspace.report.is_all_clean {
      <p class="all-clear">"Every wire carries a format that its socket accepts."</p>
    }
    for finding in workspace.report.findings { <Entry finding={finding}/> }
    <Cautions texts={cautions(workspace.diagram)}/>
  </div>
}

view Cautions(texts: [Text]) {
  if texts.is_empty() { return }
  <article class="entry cautions">
    <h3>"Also worth a look"</h3>
    for i, text in texts key i { <p>{text}</p> }
  </article>
}

// The wire is a mismatch, or spoils, or is clean but could be cheaper.
view Entry(finding: Finding) {
  name = wire_name(workspace.diagram, finding.socket)

  <article
    class="entry finding"
    class.fault={finding.state is :mismatch(_)}
    class.spoiled={finding.state is :spoils(_)}
  >
    <h3>
      <button class="plain" on.click={workspace.select(:wire(finding.socket))}>{name}</button>
    </h3>
    <p>{problem_text(workspace.diagram, finding)}</p>
    for offer in finding.offers { <OfferedChain finding={finding} offer={offer}/> }
    if finding.lacks_clean_chain() {
      <small class="no-clean-chain">"Your list allows no clean chain."</small>
    }
    if proposal_note(workspace.diagram, finding) is some(note) {
      <small class="muted note">{note}</small>
    }
  </article>
}

view OfferedChain(finding: Finding, offer: Offer) {
  chain = offer.chain
  is_proposal = offer.goal == :cheapest
  noun = if is_proposal { "chain" } else { "clean chain" }
  label = if finding.wire.chain.is_empty() {
    "Insert {noun}"
  } else if chain.is_empty() {
    "Remove chain"
  } else if is_proposal {
    "Replace chain"
  } else {
    "Use clean chain"
  }

  <div class="offer">
    <ChainList ends={finding.ends} chain={chain}/>
    <div class="spread">
      <span>
        <strong>
          if chain.is_empty() {
            "It needs no converters"
          } else {
            "Cheapest {noun}: {total_cost(chain)}"
          }
        </strong>
        if is_proposal and offer.is_clean {
          " " <span class="badge success">"clean"</span>
        }
      </span>
      <button
        class="small"
        aria-label="{label} on {wire_name(workspace.diagram, finding.socket)}"
        on.click={workspace.insert_offer(finding.socket, offer.goal)}
      >
        {label}
      </button>
    </div>
  </div>
}
