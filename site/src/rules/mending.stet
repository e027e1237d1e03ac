// Puts the chains that are offered into a diagram, one at a time or all at once.
import ./converter { Converter }
import ./diagram { Diagram, Socket }
import ./findings { Finding, check_wire, check_wires }
import ./offers { Goal }
import ./wire_meaning {
  is_candidate, is_cheapest, is_cheapest_clean, is_clean, is_clean_candidate, jobs_ignore_chains,
  keeps_clean_wires, works,
}

// The cheapest chain is for making a wire work, and the cheapest clean one for making it clean.
spec fn is_good_enough(diagram: Diagram, socket: Socket, goal: Goal) -> Bool {
  match goal {
    :cheapest => works(diagram, socket)
    :clean => is_clean(diagram, socket)
  }
}

spec fn could_be_good_enough(diagram: Diagram, socket: Socket, goal: Goal) -> Bool {
  match goal {
    :cheapest => any chain: List<Converter> { is_candidate(diagram, socket, chain) }
    :clean => any chain: List<Converter> { is_clean_candidate(diagram, socket, chain) }
  }
}

spec fn is_best(diagram: Diagram, socket: Socket, goal: Goal, chain: [Converter]) -> Bool {
  match goal {
    :cheapest => is_cheapest(diagram, socket, chain)
    :clean => is_cheapest_clean(diagram, socket, chain)
  }
}

spec fn is_mendable(diagram: Diagram, socket: Socket, goal: Goal) -> Bool {
  not is_good_enough(diagram, socket, goal) and could_be_good_enough(diagram, socket, goal)
}

// The wire now has a best chain, unless it was good enough or couldn't be, and then it's as it was.
spec fn is_mended(before: Diagram, after: Diagram, socket: Socket, goal: Goal) -> Bool {
  if is_mendable(before, socket, goal) {
    after.wires.get(socket) is some(wire) and is_best(before, socket, goal, wire.chain)
  } else {
    after.wires.get(socket) == before.wires.get(socket)
  }
}

fn offered_chain(finding: Finding, goal: Goal) -> List<Converter>? {
  match goal {
    :cheapest => finding.proposal()
    :clean => finding.clean_chain()
  }
}

// The offer is worked out afresh, so that one for an earlier diagram can't be inserted.
pub fn insert_offer(edit diagram: Diagram, socket: Socket, goal: Goal) {
  claim diagram.differs_only_in_chains(old diagram)
  claim every other, wire in old diagram.wires {
    other == socket or diagram.wires.get(other) == wire
  }

  spec before = check_wire(old diagram, socket)
  spec offered = if goal == :cheapest { before?.proposal() } else { before?.clean_chain() }
  claim if offered is some(chain) {
    diagram.wires.get(socket)?.chain == chain and is_good_enough(diagram, socket, goal)
  } else {
    identical(diagram, old diagram)
  }

  claim is_good_enough(old diagram, socket, goal) or is_mended(old diagram, diagram, socket, goal)
  claim keeps_clean_wires(old diagram, diagram)

  finding = check_wire(diagram, socket) else return
  diagram.set_chain(socket, offered_chain(finding, goal) else return)
  proof jobs_ignore_chains(old diagram, diagram)
}

// Returns the chain that inserting them all gives the finding's wire, or none if it's left alone.
// A chain that's good enough stays, however costly, since it may be there for its precision.
fn due_chain(finding: Finding, goal: Goal) -> List<Converter>? {
  match (finding.state, goal) {
    (:mismatch(_), _) | (:spoils(_), :clean) => offered_chain(finding, goal)
    else => none
  }
}

// Inserting all the chains for this goal would change a wire.
pub fn is_any_chain_due(findings: [Finding], goal: Goal) -> Bool {
  findings.any(it => due_chain(it, goal) is not none)
}

// Insert all clean chains would do something, and not just what Insert all chains would.
pub fn is_cleaning_worth_offering(findings: [Finding]) -> Bool {
  is_any_chain_due(findings, :clean)
    and findings.any(it => due_chain(it, :clean) != due_chain(it, :cheapest))
}

// The findings have a best chain for each wire that needs and can have one, and for no other.
spec fn has_every_due_chain(findings: [Finding], diagram: Diagram, goal: Goal) -> Bool {
  (every finding in findings {
    if due_chain(finding, goal) is some(chain) {
      not is_good_enough(diagram, finding.socket, goal)
        and is_best(diagram, finding.socket, goal, chain)
    }
  })
    and every socket, _ in diagram.wires {
      if is_mendable(diagram, socket, goal) {
        any finding in findings {
          finding.socket == socket and due_chain(finding, goal) is not none
        }
      }
    }
}

// It takes the findings so that the page can price the outcome without searching again.
pub fn with_all_chains(diagram: Diagram, findings: [Finding], goal: Goal) -> Diagram {
  proved require has_every_due_chain(findings, diagram, goal)
  claim result.differs_only_in_chains(diagram)
  claim every socket, _ in diagram.wires { is_mended(diagram, result, socket, goal) }

  var mended = copy diagram
  for at, finding in findings {
    invariant mended.differs_only_in_chains(diagram)
    invariant every socket, wire in diagram.wires {
      if any done in findings[..at] {
        done.socket == socket and due_chain(done, goal) is not none
      } {
        is_mended(diagram, mended, socket, goal)
      } else {
        mended.wires.get(socket) == wire
      }
    }

    if due_chain(finding, goal) is some(chain) { mended.set_chain(finding.socket, chain) }
  }

  mended
}

pub fn insert_all_chains(edit diagram: Diagram, goal: Goal) {
  claim identical(diagram, with_all_chains(old diagram, check_wires(old diagram), goal))
  claim diagram.differs_only_in_chains(old diagram)
  claim every socket, _ in diagram.wires { is_mended(old diagram, diagram, socket, goal) }
  claim keeps_clean_wires(old diagram, diagram)

  // The harm: mending one wire never breaks another, and none that could be mended is left.
  claim every socket, _ in diagram.wires {
    if is_good_enough(old diagram, socket, goal)
        or could_be_good_enough(old diagram, socket, goal) {
      is_good_enough(diagram, socket, goal)
    }
  }

  diagram = with_all_chains(diagram, check_wires(diagram), goal)
  proof jobs_ignore_chains(old diagram, diagram)
}
