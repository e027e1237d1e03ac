// Mend more like this, which copies one wire's chain to the mismatches that are like it.
import ./converter { Converter }
import ./diagram { Diagram, Socket }
import ./findings { find_fault, job_for }
import ./job { Job }
import ./meaning { carried }
import ./wire_meaning { declared_job, jobs_ignore_chains, keeps_clean_wires, works }

// Their sources give the same format, and their sockets take the same.
spec fn are_alike(diagram: Diagram, first: Socket, second: Socket) -> Bool {
  declared_job(diagram, first) is some(one)
    and declared_job(diagram, second) is some(other)
    and one.start == other.start
    and one.socket == other.socket
}

// On the wire into this socket, the chain would make pixels solid whose transparency is needed.
spec fn would_lose_transparency(diagram: Diagram, socket: Socket, chain: [Converter]) -> Bool {
  declared_job(diagram, socket) is some(job)
    and job.needs_transparency
    and job.start.alpha != :opaque
    and any i in 0..chain.size { carried(job.start, chain[..i + 1]).alpha == :opaque }
}

spec fn is_due_chain_of(diagram: Diagram, socket: Socket, model: Socket) -> Bool {
  diagram.wires.get(model) is some(wire)
    and not wire.chain.is_empty()
    and works(diagram, model)
    and are_alike(diagram, model, socket)
    and not works(diagram, socket)
    and not would_lose_transparency(diagram, socket, wire.chain)
}

// Returns the mismatches that are like the model wire, and that its chain would mend. It wouldn't
// mend one that needs transparency which it drops.
pub fn mismatches_like(diagram: Diagram, model: Socket) -> List<Socket> {
  claim result == diagram.wires.keys().filter(it => is_due_chain_of(diagram, it, model))

  wire = diagram.wires.get(model) else return []
  job = job_for(diagram, model, wire)
  if wire.chain.is_empty() or find_fault(job, wire.chain) is not none { return [] }
  sockets = diagram.wires.keys()
  var found = List<Socket>()
  for at, socket in sockets {
    invariant found == sockets[..at].filter(it => is_due_chain_of(diagram, it, model))

    if is_mended_by(diagram, socket, job, wire.chain) { found.push(socket) }
  }

  found
}

// The formats are compared first, since it takes a search to tell whether transparency is needed.
fn is_mended_by(diagram: Diagram, socket: Socket, model_job: Job, chain: [Converter]) -> Bool {
  proved require model_job.clean_between is none and model_job.is_done_by(chain)
  claim result
    == (declared_job(diagram, socket) is some(it)
      and it.start == model_job.start
      and it.socket == model_job.socket
      and not works(diagram, socket)
      and not would_lose_transparency(diagram, socket, chain))

  wire = diagram.wires.get(socket) else return false
  if diagram.stage(wire.from).format != model_job.start { return false }
  if diagram.stage(socket.stage).takes(socket.inlet) != model_job.socket { return false }
  job = job_for(diagram, socket, wire)
  find_fault(job, wire.chain) is not none and find_fault(job, chain) is none
}

pub fn mend_more_like(edit diagram: Diagram, model: Socket) {
  claim diagram.differs_only_in_chains(old diagram)
  claim every socket, wire in old diagram.wires {
    if is_due_chain_of(old diagram, socket, model) {
      diagram.wires.get(socket)?.chain == (old diagram).wires.get(model)?.chain
    } else {
      diagram.wires.get(socket) == wire
    }
  }

  // The number on the button is the number of wires that change.
  claim mismatches_like(old diagram, model).size
    == diagram.wires.keys().count(it => diagram.wires.get(it) != (old diagram).wires.get(it))

  // The harm: a press never costs a wire a chain that worked, or gives it one that doesn't.
  claim every socket, wire in old diagram.wires {
    diagram.wires.get(socket) == wire or (not works(old diagram, socket) and works(diagram, socket))
  }

  claim keeps_clean_wires(old diagram, diagram)

  chain = diagram.wires.get(model)?.chain else return
  sockets = mismatches_like(diagram, model)
  for at, socket in sockets {
    invariant diagram.differs_only_in_chains(old diagram)
    invariant every other, wire in old diagram.wires {
      diagram.wires.get(other)?.chain == if sockets[..at].has(other) { chain } else { wire.chain }
    }

    diagram.set_chain(socket, chain)
  }

  proof jobs_ignore_chains(old diagram, diagram)
}
