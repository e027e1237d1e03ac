// Puts the chains that are offered into a diagram, one at a time or all at once.
import ./converter { Converter }
import ./diagram { Diagram, Socket }
import ./findings { Finding, check_wire, check_wires }
import ./wire_meaning {
  is_candidate, is_cheapest, is_cheapest_clean, is_clean, is_clean_candidate, jobs_ignore_chains,
  keeps_clean_wires, works,
}

// The wire now has a cheapest chain, unless no chain would do, and then it's as it was.
spec fn is_mended(before: Diagram, after: Diagram, socket: Socket) -> Bool {
  if any chain: List<Converter> { is_candidate(before, socket, chain) } {
    after.wires.get(socket) is some(wire) and is_cheapest(before, socket, wire.chain)
  } else {
    after.wires.get(socket) == before.wires.get(socket)
  }
}

// The proposal is worked out afresh, so that one for an earlier diagram can't be inserted.
pub fn insert_proposal(edit diagram: Diagram, socket: Socket) {
  claim diagram.differs_only_in_chains(old diagram)
  claim every other, wire in old diagram.wires {
    other == socket or diagram.wires.get(other) == wire
  }

  claim if check_wire(old diagram, socket)?.proposal() is some(chain) {
    diagram.wires.get(socket)?.chain == chain and works(diagram, socket)
  } else {
    identical(diagram, old diagram)
  }

  claim if not works(old diagram, socket) { is_mended(old diagram, diagram, socket) }
  claim keeps_clean_wires(old diagram, diagram)

  finding = check_wire(diagram, socket) else return
  diagram.set_chain(socket, finding.proposal() else return)
  proof jobs_ignore_chains(old diagram, diagram)
}

pub fn insert_clean_chain(edit diagram: Diagram, socket: Socket) {
  claim diagram.differs_only_in_chains(old diagram)
  claim every other, wire in old diagram.wires {
    other == socket or diagram.wires.get(other) == wire
  }

  claim if check_wire(old diagram, socket)?.clean_chain() is some(chain) {
    diagram.wires.get(socket)?.chain == chain and is_clean(diagram, socket)
  } else {
    identical(diagram, old diagram)
  }

  claim keeps_clean_wires(old diagram, diagram)

  finding = check_wire(diagram, socket) else return
  diagram.set_chain(socket, finding.clean_chain() else return)
  proof jobs_ignore_chains(old diagram, diagram)
}

// A chain that works is left alone, since it may have been chosen for its precision.
pub fn insert_all_chains(edit diagram: Diagram) {
  claim diagram.differs_only_in_chains(old diagram)
  claim every socket, wire in old diagram.wires {
    if works(old diagram, socket) {
      diagram.wires.get(socket) == wire
    } else {
      is_mended(old diagram, diagram, socket)
    }
  }

  // The harm: mending one wire never breaks another, and none that could work is left broken.
  claim every socket, _ in diagram.wires {
    if works(old diagram, socket)
        or (any chain: List<Converter> { is_candidate(old diagram, socket, chain) }) {
      works(diagram, socket)
    }
  }

  claim keeps_clean_wires(old diagram, diagram)

  sockets = diagram.wires.keys()
  for at, socket in sockets {
    invariant diagram.differs_only_in_chains(old diagram)
    invariant every other, wire in old diagram.wires {
      if not sockets[..at].has(other) or works(old diagram, other) {
        diagram.wires.get(other) == wire
      } else {
        is_mended(old diagram, diagram, other)
      }
    }

    proof jobs_ignore_chains(old diagram, diagram)
    finding = check_wire(diagram, socket) else continue
    if finding.state is :mismatch(_) { diagram.set_chain(socket, finding.proposal() else continue) }
  }

  proof jobs_ignore_chains(old diagram, diagram)
}

// Returns the chain that Insert all clean chains gives the finding's wire, or none if it's left.
fn cleaning(finding: Finding) -> List<Converter>? {
  if finding.state == :clean { none } else { finding.clean_chain() }
}

// Insert all clean chains would do something, and not just what Insert all chains would.
pub fn is_cleaning_worth_offering(findings: [Finding]) -> Bool {
  findings.any(it => cleaning(it) is not none)
    and findings.any(
      it => cleaning(it) != if it.state is :mismatch(_) { it.proposal() } else { none }
    )
}

spec fn can_be_cleaned(diagram: Diagram, socket: Socket) -> Bool {
  not is_clean(diagram, socket)
    and any chain: List<Converter> { is_clean_candidate(diagram, socket, chain) }
}

// The wire now has a cheapest clean chain, unless it was clean or can't be, and then it's as it
// was.
spec fn is_cleaned(before: Diagram, after: Diagram, socket: Socket) -> Bool {
  if can_be_cleaned(before, socket) {
    after.wires.get(socket) is some(wire) and is_cheapest_clean(before, socket, wire.chain)
  } else {
    after.wires.get(socket) == before.wires.get(socket)
  }
}

// The findings have a cheapest clean chain for each wire that needs and can have one, and no other.
spec fn has_every_cleaning(findings: [Finding], diagram: Diagram) -> Bool {
  (every finding in findings {
    if cleaning(finding) is some(chain) {
      not is_clean(diagram, finding.socket) and is_cheapest_clean(diagram, finding.socket, chain)
    }
  })
    and every socket, _ in diagram.wires {
      if can_be_cleaned(diagram, socket) {
        any finding in findings { finding.socket == socket and cleaning(finding) is not none }
      }
    }
}

// It takes the findings so that the page can price the outcome without searching again.
pub fn with_clean_chains(diagram: Diagram, findings: [Finding]) -> Diagram {
  proved require has_every_cleaning(findings, diagram)
  claim result.differs_only_in_chains(diagram)
  claim every socket, _ in diagram.wires { is_cleaned(diagram, result, socket) }

  var cleaned = copy diagram
  for at, finding in findings {
    invariant cleaned.differs_only_in_chains(diagram)
    invariant every socket, wire in diagram.wires {
      if any done in findings[..at] { done.socket == socket and cleaning(done) is not none } {
        is_cleaned(diagram, cleaned, socket)
      } else {
        cleaned.wires.get(socket) == wire
      }
    }

    if cleaning(finding) is some(chain) { cleaned.set_chain(finding.socket, chain) }
  }

  cleaned
}

pub fn insert_all_clean_chains(edit diagram: Diagram) {
  claim identical(diagram, with_clean_chains(old diagram, check_wires(old diagram)))
  claim diagram.differs_only_in_chains(old diagram)
  claim every socket, _ in diagram.wires { is_cleaned(old diagram, diagram, socket) }
  claim keeps_clean_wires(old diagram, diagram)

  // The harm: no wire that could be clean is left a mismatch, or spoiling.
  claim every socket, _ in diagram.wires {
    if any chain: List<Converter> { is_clean_candidate(old diagram, socket, chain) } {
      is_clean(diagram, socket)
    }
  }

  diagram = with_clean_chains(diagram, check_wires(diagram))
  proof jobs_ignore_chains(old diagram, diagram)
}
