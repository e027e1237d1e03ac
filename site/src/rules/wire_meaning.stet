// What it means for a wire to work or be clean, and for a chain to be the best one for it. The
// claims judge the checker and the edits by these, so keep them apart from that code.
import ./converter { Converter, cost_of }
import ./diagram { Diagram, Socket }
import ./flow
import ./format { Pattern }
import ./job { Job }
import ./meaning { alpha_read_at }
import ./search { is_made_from }
import ./spoiling { declared_ends }

// What the stages at its ends ask of a wire.
pub spec fn declared_job(diagram: Diagram, socket: Socket) -> Job? {
  source = try diagram.stages.get(try diagram.wires.get(socket)?.from)
  target = try diagram.stages.get(socket.stage)
  depth = if target.reads_any_depth { none } else { some(target.format.depth) }
  Job {
    start: source.format,
    socket: Pattern {
      curve: target.format.curve,
      depth,
      alpha: alpha_read_at(target, socket.inlet),
    },
    needs_transparency: diagram.has_path_to_alpha_reader(socket.stage),
  }
}

// The chain would do on the wire into this socket.
pub spec fn would_work(diagram: Diagram, socket: Socket, chain: [Converter]) -> Bool {
  declared_job(diagram, socket) is some(job) and job.is_done_by(chain)
}

pub spec fn works(diagram: Diagram, socket: Socket) -> Bool {
  diagram.wires.get(socket) is some(wire) and would_work(diagram, socket, wire.chain)
}

// The chain would do, and the maintainer has all of its converters.
pub spec fn is_candidate(diagram: Diagram, socket: Socket, chain: [Converter]) -> Bool {
  would_work(diagram, socket, chain) and is_made_from(chain, diagram.converters)
}

pub spec fn is_cheapest(diagram: Diagram, socket: Socket, chain: [Converter]) -> Bool {
  is_candidate(diagram, socket, chain) and every other: List<Converter> {
    if is_candidate(diagram, socket, other) { cost_of(chain) <= cost_of(other) }
  }
}

// A converter of the chain would spoil the picture on the wire into this socket.
pub spec fn would_spoil(diagram: Diagram, socket: Socket, chain: [Converter]) -> Bool {
  declared_ends(diagram, socket) is some(ends) and not ends.are_unspoiled_by(chain)
}

pub spec fn is_clean(diagram: Diagram, socket: Socket) -> Bool {
  works(diagram, socket)
    and diagram.wires.get(socket) is some(wire)
    and not would_spoil(diagram, socket, wire.chain)
}

pub spec fn is_clean_candidate(diagram: Diagram, socket: Socket, chain: [Converter]) -> Bool {
  is_candidate(diagram, socket, chain) and not would_spoil(diagram, socket, chain)
}

pub spec fn is_cheapest_clean(diagram: Diagram, socket: Socket, chain: [Converter]) -> Bool {
  is_clean_candidate(diagram, socket, chain) and every other: List<Converter> {
    if is_clean_candidate(diagram, socket, other) { cost_of(chain) <= cost_of(other) }
  }
}

// The harm that this rules out is that taking the page's advice brings banding back.
pub spec fn keeps_clean_wires(before: Diagram, after: Diagram) -> Bool {
  every socket, _ in before.wires {
    if is_clean(before, socket) { is_clean(after, socket) }
  }
}

// No chain changes what's asked of any wire, so each wire can be mended without regard to the rest.
pub proof fn jobs_ignore_chains(before: Diagram, after: Diagram) {
  require after.differs_only_in_chains(before)
  claim every socket: Socket { declared_job(after, socket) == declared_job(before, socket) } by {
    job_ignores_chains(before, after, socket)
  }
}

proof fn job_ignores_chains(before: Diagram, after: Diagram, socket: Socket) {
  require after.differs_only_in_chains(before)
  claim declared_job(after, socket) == declared_job(before, socket)

  prove every id, _ in before.stages {
    flow.flows(before.wires, socket.stage, id) == flow.flows(after.wires, socket.stage, id)
  } by {
    flow.more_wires_keep_a_flow(before.wires, after.wires, socket.stage, id)

    // Each has all of the other's wires, so that holds both ways.
    flow.more_wires_keep_a_flow(after.wires, before.wires, socket.stage, id)
  }
}
