// Checks each wire of a diagram, and proposes a chain for any that needs one.
import ./converter { Converter, cost_of, total_cost }
import ./diagram { Diagram, Socket, Wire }
import ./format { Pattern }
import ./job { Job }
import ./meaning { alpha_read_at, carried, fits, reads_alpha }
import ./search { cheapest_chain, choose_chains, is_made_from }
import ./spoiling { Ends, Spoiler, declared_ends, ends_of }

// A number here is a position in the wire's chain.
pub type Fault = socket_misreads | converter_misreads(Int) | drops_transparency(Int)

pub data Finding {
  key socket: Socket,
  wire: Wire,
  job: Job,
  ends: Ends,
  // This is none for a wire that works, but spoils or could be cheaper.
  fault: Fault?,
  // The first converter of the wire's own chain that spoils.
  spoiler: Spoiler?,
  // The cheapest chain. A wire that works is offered it only for a saving, and a clean wire only if
  // it's clean too.
  proposal: List<Converter>?,
  // The cheapest clean chain, which is the proposal if that's clean.
  clean_chain: List<Converter>?,
  // A chain that would have won, but for dropping transparency.
  passed_over: List<Converter>?,
}

// What the stages at its ends ask of a wire. The claims judge `job_for` by this, so keep them
// apart.
pub spec fn declared_job(diagram: Diagram, socket: Socket) -> Job? {
  source = try diagram.stages.get(try diagram.wires.get(socket)?.from)
  target = try diagram.stages.get(socket.stage)
  depth = if target.reads_any_depth { none } else { some(target.format.depth) }
  Job {
    start: source.format,
    socket: Pattern {
      curve: target.format.curve,
      depth,
      alpha: alpha_read_at(target, socket.inlet),
    },
    needs_transparency: diagram.has_path_to_alpha_reader(socket.stage),
  }
}

// The chain would do on the wire into this socket.
pub spec fn would_work(diagram: Diagram, socket: Socket, chain: [Converter]) -> Bool {
  declared_job(diagram, socket) is some(job) and job.is_done_by(chain)
}

pub spec fn works(diagram: Diagram, socket: Socket) -> Bool {
  diagram.wires.get(socket) is some(wire) and would_work(diagram, socket, wire.chain)
}

// The chain would do, and the maintainer has all of its converters.
pub spec fn is_candidate(diagram: Diagram, socket: Socket, chain: [Converter]) -> Bool {
  would_work(diagram, socket, chain) and is_made_from(chain, diagram.converters)
}

pub spec fn is_cheapest(diagram: Diagram, socket: Socket, chain: [Converter]) -> Bool {
  is_candidate(diagram, socket, chain) and every other: List<Converter> {
    if is_candidate(diagram, socket, other) { cost_of(chain) <= cost_of(other) }
  }
}

// A converter of the chain would spoil the picture on the wire into this socket.
pub spec fn would_spoil(diagram: Diagram, socket: Socket, chain: [Converter]) -> Bool {
  declared_ends(diagram, socket) is some(ends) and not ends.are_unspoiled_by(chain)
}

pub spec fn is_clean(diagram: Diagram, socket: Socket) -> Bool {
  works(diagram, socket)
    and diagram.wires.get(socket) is some(wire)
    and not would_spoil(diagram, socket, wire.chain)
}

pub spec fn is_clean_candidate(diagram: Diagram, socket: Socket, chain: [Converter]) -> Bool {
  is_candidate(diagram, socket, chain) and not would_spoil(diagram, socket, chain)
}

pub spec fn is_cheapest_clean(diagram: Diagram, socket: Socket, chain: [Converter]) -> Bool {
  is_clean_candidate(diagram, socket, chain) and every other: List<Converter> {
    if is_clean_candidate(diagram, socket, other) { cost_of(chain) <= cost_of(other) }
  }
}

pub fn job_for(diagram: Diagram, socket: Socket, wire: Wire) -> Job {
  proved require diagram.wires.get(socket) == wire
  claim result == declared_job(diagram, socket)

  Job {
    start: diagram.stage(wire.from).format,
    socket: diagram.stage(socket.stage).takes(socket.inlet),
    needs_transparency: diagram.needs_transparency(socket.stage),
  }
}

spec fn is_first_fault(job: Job, chain: [Converter], fault: Fault) -> Bool {
  match fault {
    :socket_misreads => job.allows(chain) and not fits(carried(job.start, chain), job.socket)
    :converter_misreads(at) => 0 <= at < chain.size
      and job.allows(chain[..at])
      and not fits(carried(job.start, chain[..at]), chain[at].takes)
    :drops_transparency(at) => 0 <= at < chain.size
      and job.allows(chain[..at])
      and job.needs_transparency
      and job.start.alpha != :opaque
      and chain[at].gives.alpha == :opaque
  }
}

// Returns the first thing that goes wrong along a chain.
pub fn find_fault(job: Job, chain: [Converter]) -> Fault? {
  proved require job.clean_between is none
  claim (result is none) == job.is_done_by(chain)
  claim if result is some(fault) { is_first_fault(job, chain, fault) }

  var format = job.start
  for at, converter in chain {
    invariant format == carried(job.start, chain[..at]) and job.allows(chain[..at])

    if not converter.takes.accepts(format) { return :converter_misreads(at) }
    format = converter.output(format)
    if job.must_keep_transparency() and not format.has_transparency() {
      return :drops_transparency(at)
    }
  }

  if job.socket.accepts(format) { none } else { :socket_misreads }
}

// Returns none if the socket has no wire, or if its wire can't be improved.
pub fn check_wire(diagram: Diagram, socket: Socket) -> Finding? {
  // A wire is called faulty just when its chain doesn't do its job.
  claim if diagram.wires.get(socket) is some(it) {
    (result?.fault is none) == would_work(diagram, socket, it.chain)
  }

  claim if result is some(finding) {
    finding.socket == socket
      and finding.wire == diagram.wires.get(socket)
      and finding.job == declared_job(diagram, socket)
      and finding.ends == declared_ends(diagram, socket)
      and finding.spoiler == finding.ends.first_spoiler(finding.wire.chain)
  }

  claim if result?.proposal is some(chain) { is_cheapest(diagram, socket, chain) }
  claim if result?.clean_chain is some(chain) { is_cheapest_clean(diagram, socket, chain) }

  // A clean proposal stands alone, and one that spoils is strictly cheaper than any clean chain.
  claim if result is some(finding) and finding.proposal is some(chain) {
    if not would_spoil(diagram, socket, chain) {
      finding.clean_chain == chain
    } else if finding.clean_chain is some(clean) {
      cost_of(chain) < cost_of(clean)
    }
  }

  // No wire goes without a chain that would mend it, or, if it spoils, save it something.
  claim every other: List<Converter> {
    if diagram.wires.get(socket) is some(it)
        and is_candidate(diagram, socket, other)
        and not is_clean(diagram, socket)
        and (not works(diagram, socket) or cost_of(other) < cost_of(it.chain)) {
      result?.proposal is not none
    }
  }

  // Nor without a clean chain that would make it clean, or save it something.
  claim every other: List<Converter> {
    if diagram.wires.get(socket) is some(it)
        and is_clean_candidate(diagram, socket, other)
        and (not is_clean(diagram, socket) or cost_of(other) < cost_of(it.chain)) {
      result?.clean_chain is not none
    }
  }

  // A wire is said to spoil just when it does, and then it's always listed.
  claim if diagram.wires.get(socket) is some(it) {
    (result?.spoiler is not none) == would_spoil(diagram, socket, it.chain)
  }

  // A wire that works is proposed a chain only for a saving.
  claim if result is some(finding) and finding.fault is none and finding.proposal is some(chain) {
    cost_of(chain) < cost_of(finding.wire.chain)
  }

  // A clean wire is mentioned only for a saving, and is offered nothing but the clean chain.
  claim if result is some(finding) and is_clean(diagram, socket) {
    finding.clean_chain is some(chain)
      and cost_of(chain) < cost_of(finding.wire.chain)
      and (finding.proposal is none or finding.proposal == chain)
  }

  // The page says that such a chain fits and costs less, but drops transparency.
  claim if result is some(finding) and finding.passed_over is some(chain) {
    is_made_from(chain, diagram.converters)
      and Job { ..finding.job, needs_transparency: false }.is_done_by(chain)
      and not finding.job.is_done_by(chain)
      and if finding.proposal is some(chosen) {
        cost_of(chain) < cost_of(chosen)
      } else {
        finding.fault is not none
      }
  }

  // So it says that no chain fits only if that's so, even for a chain that drops transparency.
  claim every other: List<Converter> {
    if result is some(finding)
        and finding.fault is not none
        and is_made_from(other, diagram.converters)
        and Job { ..finding.job, needs_transparency: false }.is_done_by(other) {
      finding.proposal is not none or finding.passed_over is not none
    }
  }

  claim if result is some(finding) and finding.fault is some(it) {
    is_first_fault(finding.job, finding.wire.chain, it)
  }

  wire = try diagram.wires.get(socket)
  job = job_for(diagram, socket, wire)
  fault = find_fault(job, wire.chain)
  if fault is none and wire.chain.is_empty() { return none }
  ends = ends_of(diagram, socket)
  spoiler = ends.first_spoiler(wire.chain)
  choice = choose_chains(job, ends, diagram.converters)
  clean_chain = choice?.clean
  is_already_clean = fault is none and spoiler is none
  if is_already_clean and not is_cheaper(try clean_chain, wire.chain) { return none }
  is_cheapest_offered = if is_already_clean {
    choice?.cheapest == clean_chain
  } else {
    fault is not none or (choice is some(it) and is_cheaper(it.cheapest, wire.chain))
  }

  proposal = if is_cheapest_offered { choice?.cheapest } else { none }
  passed_over = if is_cheapest_offered { careless_chain(diagram, job, proposal) } else { none }
  Finding { socket, wire, job, ends, fault, spoiler, proposal, clean_chain, passed_over }
}

// The wire is listed only because it could be cheaper.
pub fn Finding.is_clean(self) -> Bool { @fault is none and @spoiler is none }

// The wire's chain or its proposal spoils, and there's no clean one to offer instead.
pub fn Finding.lacks_clean_chain(self) -> Bool {
  @clean_chain is none and (@spoiler is not none or @proposal is not none)
}

// Returns a chain that would beat the proposal if transparency didn't matter.
fn careless_chain(diagram: Diagram, job: Job, proposal: [Converter]?) -> List<Converter>? {
  if not job.must_keep_transparency() { return none }
  chain = try cheapest_chain(Job { ..job, needs_transparency: false }, diagram.converters)
  if is_cheaper(chain, proposal) { chain } else { none }
}

fn is_cheaper(chain: [Converter], other: [Converter]?) -> Bool {
  total_cost(chain) < total_cost(other else return true)
}

pub fn check_wires(diagram: Diagram) -> List<Finding> {
  claim every socket, _ in diagram.wires {
    if check_wire(diagram, socket) is some(finding) { result.has(finding) }
  }

  claim every socket, _ in diagram.wires {
    works(diagram, socket)
      or any finding in result { finding.socket == socket and finding.fault is not none }
  }

  // Every wire that works but spoils is listed.
  claim every socket, wire in diagram.wires {
    if would_spoil(diagram, socket, wire.chain) {
      any finding in result { finding.socket == socket and finding.spoiler is not none }
    }
  }

  claim every finding in result {
    (finding.fault is none) == works(diagram, finding.socket) and diagram.wires.has(finding.socket)
  }

  claim every finding in result { check_wire(diagram, finding.socket) == finding }
  claim result.all_distinct(finding => finding.socket)
  claim terminates

  var findings = List<Finding>()
  for socket, _ in diagram.wires {
    // No finding so far is for a wire that's still to come, so none is listed twice.
    invariant every finding in findings { not _rest.has(finding.socket) }
    invariant findings.all_distinct(finding => finding.socket)

    if check_wire(diagram, socket) is some(finding) { findings.push(finding) }
  }

  findings
}

// The first rule: a proposed chain turns the wire's exact format into one that the socket accepts.
pub proof fn proposals_fit(diagram: Diagram, socket: Socket, wire: Wire, chain: List<Converter>) {
  require diagram.wires.get(socket) == wire and check_wire(diagram, socket)?.proposal == chain

  spec start = diagram.stage(wire.from).format
  spec end = carried(start, chain)
  spec target = diagram.stage(socket.stage)
  claim every i in 0..chain.size { fits(carried(start, chain[..i]), chain[i].takes) }
  claim end.curve == target.format.curve
  claim end.depth == target.format.depth or target.reads_any_depth
  claim end.alpha == alpha_read_at(target, socket.inlet) or end.alpha == :opaque
}

// The page says that the list allows no clean chain just when that's so, for an entry whose chain
// or proposal spoils.
pub proof fn no_clean_chain_is_true(diagram: Diagram, socket: Socket, finding: Finding) {
  require check_wire(diagram, socket) == finding

  spec spoils = would_spoil(diagram, socket, finding.wire.chain)
    or (finding.proposal is some(chain) and would_spoil(diagram, socket, chain))
  spec has_clean_chain = any chain: List<Converter> { is_clean_candidate(diagram, socket, chain) }
  claim finding.lacks_clean_chain() == (spoils and not has_clean_chain)
}

// The harm: a chain that's offered as clean is never coarser than both of its wire's ends, and
// between ends that don't band, its linear light is all in floats. It fits, as a proposal does.
pub proof fn clean_chains_fit_and_never_band(
  diagram: Diagram,
  socket: Socket,
  wire: Wire,
  chain: List<Converter>,
) {
  require diagram.wires.get(socket) == wire and check_wire(diagram, socket)?.clean_chain == chain

  spec start = diagram.stage(wire.from).format
  spec target = diagram.stage(socket.stage)
  claim every i in 0..chain.size {
    format = carried(start, chain[..i + 1])
    format.depth.bits >= min(start.depth.bits, target.format.depth.bits)
      and (start.will_band() or target.format.will_band() or not format.will_band())
  }

  spec end = carried(start, chain)
  claim every i in 0..chain.size { fits(carried(start, chain[..i]), chain[i].takes) }
  claim end.curve == target.format.curve
  claim end.depth == target.format.depth or target.reads_any_depth
  claim end.alpha == alpha_read_at(target, socket.inlet) or end.alpha == :opaque
}

// The harm: no blend leaves a see-through window without a way onto it. In the blend's curve and
// depth, one of the two conventions goes on top as it is.
pub proof fn any_blend_takes_a_window(diagram: Diagram, id: Int, wire: Wire) {
  require diagram.wires.get(Socket(id, :top)) == wire and wire.chain.is_empty()

  spec window = diagram.stage(wire.from).format
  spec blend = diagram.stage(id).format
  claim if window.curve == blend.curve and window.depth == blend.depth {
    (check_wire(diagram, Socket(id, :top)) is none)
      == (window.alpha == :opaque or (window.alpha == :straight) == (blend.alpha == :straight))
  }
}

// Each socket's stage is wired to the next socket, and the last socket's stage reads alpha.
pub spec fn is_path_to_alpha_reader(diagram: Diagram, path: [Socket]) -> Bool {
  first = path.first() else return false
  if path.size == 1 {
    return diagram.stages.get(first.stage) is some(stage) and reads_alpha(stage)
  }

  diagram.wires.get(path[1])?.from == first.stage and is_path_to_alpha_reader(diagram, path[1..])
}

// The second rule: no proposed chain, and no clean one, drops transparency that a blend or an
// output with alpha needs, however much later.
pub proof fn proposals_keep_transparency(
  diagram: Diagram,
  path: [Socket],
  wire: Wire,
  chain: List<Converter>,
) {
  require is_path_to_alpha_reader(diagram, path)
  require diagram.wires.get(path[0]) == wire
  require check_wire(diagram, path[0]) is some(it)
    and (it.proposal == chain or it.clean_chain == chain)

  spec start = diagram.stage(wire.from).format
  claim if start.alpha != :opaque {
    every i in 0..chain.size { carried(start, chain[..i + 1]).alpha != :opaque }
  }

  every_path_is_found(diagram, path)
}

// The harm: pixels never turn solid on their way to such a stage unreported, whoever made the
// chain.
pub proof fn lost_transparency_is_reported(diagram: Diagram, path: [Socket], wire: Wire, at: Int) {
  require is_path_to_alpha_reader(diagram, path)
  require diagram.wires.get(path[0]) == wire and 0 <= at < wire.chain.size

  spec start = diagram.stage(wire.from).format
  claim if start.alpha != :opaque and carried(start, wire.chain[..at + 1]).alpha == :opaque {
    check_wire(diagram, path[0])?.fault is not none
  }

  every_path_is_found(diagram, path)
}

proof fn every_path_is_found(diagram: Diagram, path: [Socket]) {
  require is_path_to_alpha_reader(diagram, path)
  claim diagram.needs_transparency(path[0].stage)

  if path.size > 1 { every_path_is_found(diagram, path[1..]) }
}
