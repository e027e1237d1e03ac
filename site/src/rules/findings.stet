// Checks each wire of a diagram, and proposes a chain for any that needs one.
import ./converter { Converter, total_cost }
import ./diagram { Diagram, Socket, Wire }
import ./job { Job }
import ./meaning { carried, fits }
import ./search { cheapest_chain }

// A number here is a position in the wire's chain.
pub type Fault = socket_misreads | converter_misreads(Int) | drops_transparency(Int)

pub data Finding {
  key socket: Socket,
  wire: Wire,
  job: Job,
  // This is none for a wire that works, but could be cheaper.
  fault: Fault?,
  // The chain to put in place of the wire's own, or none if no chain will do.
  proposal: List<Converter>?,
  // A chain that would have won, but for dropping transparency.
  passed_over: List<Converter>?,
}

pub fn job_for(diagram: Diagram, socket: Socket, wire: Wire) -> Job {
  Job {
    start: diagram.stage(wire.from).format,
    socket: diagram.stage(socket.stage).takes(),
    feeds_blend: diagram.feeds_blend(socket.stage),
  }
}

// Returns the first thing that goes wrong along a chain.
pub fn find_fault(job: Job, chain: [Converter]) -> Fault? {
  claim (result is none) == job.is_done_by(chain)

  var format = job.start
  for at, converter in chain {
    invariant format == carried(job.start, chain[..at]) and job.allows(chain[..at])

    if not converter.takes.accepts(format) { return :converter_misreads(at) }
    format = converter.output(format)
    if job.must_keep_transparency() and not format.has_transparency() {
      return :drops_transparency(at)
    }
  }

  if job.socket.accepts(format) { none } else { :socket_misreads }
}

// Returns none if the socket has no wire, or if its wire can't be improved.
pub fn check_wire(diagram: Diagram, socket: Socket) -> Finding? {
  // A wire is called faulty just when its chain doesn't do its job.
  claim if diagram.wires.get(socket) is some(it) {
    (result?.fault is none) == job_for(diagram, socket, it).is_done_by(it.chain)
  }

  wire = try diagram.wires.get(socket)
  job = job_for(diagram, socket, wire)
  fault = find_fault(job, wire.chain)
  if fault is none and wire.chain.is_empty() { return none }
  proposal = cheapest_chain(job, diagram.converters)
  if fault is none and not is_cheaper(try proposal, wire.chain) { return none }
  careless = cheapest_chain(Job { ..job, feeds_blend: false }, diagram.converters)
  passed_over = if careless is some(chain) and is_cheaper(chain, proposal) {
    careless
  } else {
    none
  }

  Finding { socket, wire, job, fault, proposal, passed_over }
}

fn is_cheaper(chain: [Converter], other: [Converter]?) -> Bool {
  total_cost(chain) < total_cost(other else return true)
}

pub fn check_wires(diagram: Diagram) -> List<Finding> {
  claim every socket, _ in diagram.wires {
    if check_wire(diagram, socket) is some(finding) { result.has(finding) }
  }

  diagram.wires.keys().filter_map(socket => check_wire(diagram, socket))
}

// The proposal is worked out afresh, so that one for an earlier diagram can't be inserted.
pub fn insert_proposal(edit diagram: Diagram, socket: Socket) {
  finding = check_wire(diagram, socket) else return
  diagram.set_chain(socket, finding.proposal else return)
}

// The first rule: a proposed chain turns the wire's exact format into one that the socket accepts.
pub proof fn proposals_fit(diagram: Diagram, socket: Socket, wire: Wire, chain: List<Converter>) {
  require diagram.wires.get(socket) == wire and check_wire(diagram, socket)?.proposal == chain

  spec start = diagram.stage(wire.from).format
  spec end = carried(start, chain)
  spec target = diagram.stage(socket.stage)
  claim every i in 0..chain.size { fits(carried(start, chain[..i]), chain[i].takes) }
  claim end.curve == target.format.curve
  claim end.depth == target.format.depth or target.reads_any_depth
  claim end.alpha == target.format.alpha or end.alpha == :opaque
}

// Each socket's stage is wired to the next socket, and the last socket is a blend's.
pub spec fn is_path_to_blend(diagram: Diagram, path: [Socket]) -> Bool {
  first = path.first() else return false
  if path.size == 1 {
    return diagram.stages.get(first.stage)?.kind is some(:blend(_))
  }

  diagram.wires.get(path[1])?.from == first.stage and is_path_to_blend(diagram, path[1..])
}

// The second rule: no proposed chain drops transparency that a blend needs, however much later.
pub proof fn proposals_keep_transparency(
  diagram: Diagram,
  path: [Socket],
  wire: Wire,
  chain: List<Converter>,
) {
  require is_path_to_blend(diagram, path)
  require diagram.wires.get(path[0]) == wire and check_wire(diagram, path[0])?.proposal == chain

  spec start = diagram.stage(wire.from).format
  claim if start.alpha != :opaque {
    every i in 0..chain.size { carried(start, chain[..i + 1]).alpha != :opaque }
  }

  every_path_is_found(diagram, path)
}

proof fn every_path_is_found(diagram: Diagram, path: [Socket]) {
  require is_path_to_blend(diagram, path)
  claim diagram.feeds_blend(path[0].stage)

  if path.size > 1 { every_path_is_found(diagram, path[1..]) }
}
