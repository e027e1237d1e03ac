// Checks each wire of a diagram: what state it's in, and which chains it's offered.
import ./converter { Converter, cost_of }
import ./diagram { Diagram, Socket, Wire }
import ./job { Job }
import ./meaning { carried, fits }
import ./offers { Offer, is_cheaper, offers_for }
import ./search { cheapest_chain, choose_chains, is_made_from }
import ./spoiling { Ends, Spoiler, declared_ends, ends_of }
import ./wire_meaning {
  declared_job, is_candidate, is_cheapest, is_cheapest_clean, is_clean, is_clean_candidate, works,
  would_spoil,
}

// A number here is a position in the wire's chain.
pub type Fault = socket_misreads | converter_misreads(Int) | drops_transparency(Int)

// A wire is a mismatch if it doesn't work, whether or not its converters spoil. Otherwise it spoils
// if one of them does. The fault or the spoiler is the first along its chain.
pub type State = mismatch(Fault) | spoils(Spoiler) | clean

// A clean wire has a finding only if it could be cheaper.
pub data Finding {
  key socket: Socket,
  wire: Wire,
  job: Job,
  ends: Ends,
  state: State,
  offers: List<Offer>,
  // A chain that would have been proposed, but for dropping transparency. It's only mentioned.
  passed_over: List<Converter>? = none,
}

// Returns the cheapest chain, if that's offered.
pub fn Finding.proposal(self) -> List<Converter>? {
  @offers.first_where(it => it.goal == :cheapest)?.chain
}

// Returns the cheapest clean chain, if that's offered. It may be the proposal too.
pub fn Finding.clean_chain(self) -> List<Converter>? {
  @offers.first_where(it => it.is_clean)?.chain
}

// The wire's chain or its proposal spoils, and there's no clean one to offer instead.
pub fn Finding.lacks_clean_chain(self) -> Bool {
  @offers.all(it => not it.is_clean)
    and (not @offers.is_empty() or @ends.first_spoiler(@wire.chain) is not none)
}

pub fn job_for(diagram: Diagram, socket: Socket, wire: Wire) -> Job {
  proved require diagram.wires.get(socket) == wire
  claim result == declared_job(diagram, socket)

  Job {
    start: diagram.stage(wire.from).format,
    socket: diagram.stage(socket.stage).takes(socket.inlet),
    needs_transparency: diagram.needs_transparency(socket.stage),
  }
}

spec fn is_first_fault(job: Job, chain: [Converter], fault: Fault) -> Bool {
  match fault {
    :socket_misreads => job.allows(chain) and not fits(carried(job.start, chain), job.socket)
    :converter_misreads(at) => 0 <= at < chain.size
      and job.allows(chain[..at])
      and not fits(carried(job.start, chain[..at]), chain[at].takes)
    :drops_transparency(at) => 0 <= at < chain.size
      and job.allows(chain[..at])
      and job.needs_transparency
      and job.start.alpha != :opaque
      and chain[at].gives.alpha == :opaque
  }
}

// Returns the first thing that goes wrong along a chain.
pub fn find_fault(job: Job, chain: [Converter]) -> Fault? {
  proved require job.clean_between is none
  claim (result is none) == job.is_done_by(chain)
  claim if result is some(fault) { is_first_fault(job, chain, fault) }

  var format = job.start
  for at, converter in chain {
    invariant format == carried(job.start, chain[..at]) and job.allows(chain[..at])

    if not converter.takes.accepts(format) { return :converter_misreads(at) }
    format = converter.output(format)
    if job.must_keep_transparency() and not format.has_transparency() {
      return :drops_transparency(at)
    }
  }

  if job.socket.accepts(format) { none } else { :socket_misreads }
}

fn state_of(job: Job, ends: Ends, chain: [Converter]) -> State {
  proved require job.clean_between is none

  if find_fault(job, chain) is some(fault) { return :mismatch(fault) }
  if ends.first_spoiler(chain) is some(spoiler) { :spoils(spoiler) } else { :clean }
}

// Returns none if the socket has no wire, or if its wire can't be improved.
pub fn check_wire(diagram: Diagram, socket: Socket) -> Finding? {
  // A wire that isn't clean is always listed, and in its true state.
  claim if diagram.wires.has(socket) {
    match result?.state else State.clean {
      :mismatch(_) => not works(diagram, socket)
      :spoils(_) => works(diagram, socket) and not is_clean(diagram, socket)
      :clean => is_clean(diagram, socket)
    }
  }

  claim if result is some(finding) {
    finding.socket == socket
      and finding.wire == diagram.wires.get(socket)
      and finding.job == declared_job(diagram, socket)
      and finding.ends == declared_ends(diagram, socket)
  }

  // The fault or the converter that's named is the first.
  claim if result is some(finding) and finding.state is :mismatch(fault) {
    is_first_fault(finding.job, finding.wire.chain, fault)
  }

  claim if result is some(finding) and finding.state is :spoils(spoiler) {
    finding.ends.first_spoiler(finding.wire.chain) == spoiler
  }

  claim if result?.proposal() is some(chain) { is_cheapest(diagram, socket, chain) }
  claim if result?.clean_chain() is some(chain) { is_cheapest_clean(diagram, socket, chain) }

  // The page shows the offers, so each is one of those two, and is marked just if it's clean.
  claim if result is some(finding) {
    finding.offers.all_distinct(offer => offer.chain) and every offer in finding.offers {
      offer.chain
          == (if offer.goal == :cheapest { finding.proposal() } else { finding.clean_chain() })
        and offer.is_clean == not would_spoil(diagram, socket, offer.chain)
    }
  }

  // A clean proposal stands alone, and one that spoils is strictly cheaper than any clean chain.
  claim if result is some(finding) and finding.proposal() is some(chain) {
    if not would_spoil(diagram, socket, chain) {
      finding.clean_chain() == chain
    } else if finding.clean_chain() is some(clean) {
      cost_of(chain) < cost_of(clean)
    }
  }

  // No wire goes without a chain that would mend it, or, if it spoils, save it something.
  claim every other: List<Converter> {
    if diagram.wires.get(socket) is some(it)
        and is_candidate(diagram, socket, other)
        and not is_clean(diagram, socket)
        and (not works(diagram, socket) or cost_of(other) < cost_of(it.chain)) {
      result?.proposal() is not none
    }
  }

  // Nor without a clean chain that would make it clean, or save it something.
  claim every other: List<Converter> {
    if diagram.wires.get(socket) is some(it)
        and is_clean_candidate(diagram, socket, other)
        and (not is_clean(diagram, socket) or cost_of(other) < cost_of(it.chain)) {
      result?.clean_chain() is not none
    }
  }

  // A wire that works is proposed a chain only for a saving.
  claim if result is some(finding)
      and works(diagram, socket)
      and finding.proposal() is some(chain) {
    cost_of(chain) < cost_of(finding.wire.chain)
  }

  // A clean wire is mentioned only for a saving, and is offered nothing but the clean chain.
  claim if result is some(finding) and is_clean(diagram, socket) {
    finding.clean_chain() is some(chain)
      and cost_of(chain) < cost_of(finding.wire.chain)
      and (finding.proposal() is none or finding.proposal() == chain)
  }

  // The page says that such a chain fits and costs less, but drops transparency.
  claim if result is some(finding) and finding.passed_over is some(chain) {
    is_made_from(chain, diagram.converters)
      and Job { ..finding.job, needs_transparency: false }.is_done_by(chain)
      and not finding.job.is_done_by(chain)
      and if finding.proposal() is some(chosen) {
        cost_of(chain) < cost_of(chosen)
      } else {
        not works(diagram, socket)
      }
  }

  // So it says that no chain fits only if that's so, even for a chain that drops transparency.
  claim every other: List<Converter> {
    if result is some(finding)
        and not works(diagram, socket)
        and is_made_from(other, diagram.converters)
        and Job { ..finding.job, needs_transparency: false }.is_done_by(other) {
      finding.proposal() is not none or finding.passed_over is not none
    }
  }

  wire = try diagram.wires.get(socket)
  job = job_for(diagram, socket, wire)
  ends = ends_of(diagram, socket)
  state = state_of(job, ends, wire.chain)
  if state == :clean and wire.chain.is_empty() { return none }
  choice = choose_chains(job, ends, diagram.converters)
  offers = if choice is some(it) { offers_for(state, wire.chain, it) } else { [] }
  if state == :clean and offers.is_empty() { return none }
  var finding = Finding { socket, wire, job, ends, state, offers }
  finding.passed_over = find_passed_over(finding, diagram.converters)
  finding
}

// Returns a chain that would beat the proposal, or mend a mismatch that has none, if transparency
// didn't matter.
fn find_passed_over(finding: Finding, converters: [Converter]) -> List<Converter>? {
  if not finding.job.must_keep_transparency() { return none }
  proposal = finding.proposal()
  if proposal is none and finding.state is not :mismatch(_) { return none }
  chain = try cheapest_chain(Job { ..finding.job, needs_transparency: false }, converters)
  if proposal is some(chosen) and not is_cheaper(chain, chosen) { none } else { chain }
}

pub fn check_wires(diagram: Diagram) -> List<Finding> {
  claim every socket, _ in diagram.wires {
    if check_wire(diagram, socket) is some(finding) { result.has(finding) }
  }

  claim every socket, _ in diagram.wires {
    works(diagram, socket)
      or any finding in result { finding.socket == socket and finding.state is :mismatch(_) }
  }

  // Every wire whose chain spoils is listed, and not as clean.
  claim every socket, wire in diagram.wires {
    if would_spoil(diagram, socket, wire.chain) {
      any finding in result { finding.socket == socket and finding.state != :clean }
    }
  }

  claim every finding in result {
    diagram.wires.has(finding.socket)
      and (finding.state is :mismatch(_)) == not works(diagram, finding.socket)
  }

  claim every finding in result { check_wire(diagram, finding.socket) == finding }
  claim result.all_distinct(finding => finding.socket)
  claim terminates

  var findings = List<Finding>()
  for socket, _ in diagram.wires {
    // No finding so far is for a wire that's still to come, so none is listed twice.
    invariant every finding in findings { not _rest.has(finding.socket) }
    invariant findings.all_distinct(finding => finding.socket)

    if check_wire(diagram, socket) is some(finding) { findings.push(finding) }
  }

  findings
}
