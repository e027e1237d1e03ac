// Proves that the findings keep the brief's promises, and rule out the harms that it's about.
// Nothing here runs.
import ./converter { Converter }
import ./diagram { Diagram, Socket, Wire }
import ./findings { Finding, check_wire }
import ./meaning { alpha_read_at, carried, fits, reads_alpha }
import ./wire_meaning { is_clean_candidate, would_spoil }

// The first rule: a proposed chain turns the wire's exact format into one that the socket accepts.
pub proof fn proposals_fit(diagram: Diagram, socket: Socket, wire: Wire, chain: List<Converter>) {
  require diagram.wires.get(socket) == wire and check_wire(diagram, socket)?.proposal() == chain

  spec start = diagram.stage(wire.from).format
  spec end = carried(start, chain)
  spec target = diagram.stage(socket.stage)
  claim every i in 0..chain.size { fits(carried(start, chain[..i]), chain[i].takes) }
  claim end.curve == target.format.curve
  claim end.depth == target.format.depth or target.reads_any_depth
  claim end.alpha == alpha_read_at(target, socket.inlet) or end.alpha == :opaque
}

// The page says that the list allows no clean chain just when that's so, for an entry whose chain
// or proposal spoils.
pub proof fn no_clean_chain_is_true(diagram: Diagram, socket: Socket, finding: Finding) {
  require check_wire(diagram, socket) == finding

  spec spoils = would_spoil(diagram, socket, finding.wire.chain)
    or (finding.proposal() is some(chain) and would_spoil(diagram, socket, chain))
  spec has_clean_chain = any chain: List<Converter> { is_clean_candidate(diagram, socket, chain) }
  claim finding.lacks_clean_chain() == (spoils and not has_clean_chain)
}

// The harm: a chain that's offered as clean is never coarser than both of its wire's ends, and
// between ends that don't band, its linear light is all in floats. It fits, as a proposal does.
pub proof fn clean_chains_fit_and_never_band(
  diagram: Diagram,
  socket: Socket,
  wire: Wire,
  chain: List<Converter>,
) {
  require diagram.wires.get(socket) == wire and check_wire(diagram, socket)?.clean_chain() == chain

  spec start = diagram.stage(wire.from).format
  spec target = diagram.stage(socket.stage)
  claim every i in 0..chain.size {
    format = carried(start, chain[..i + 1])
    format.depth.bits >= min(start.depth.bits, target.format.depth.bits)
      and (start.will_band() or target.format.will_band() or not format.will_band())
  }

  spec end = carried(start, chain)
  claim every i in 0..chain.size { fits(carried(start, chain[..i]), chain[i].takes) }
  claim end.curve == target.format.curve
  claim end.depth == target.format.depth or target.reads_any_depth
  claim end.alpha == alpha_read_at(target, socket.inlet) or end.alpha == :opaque
}

// The harm: no blend leaves a see-through window without a way onto it. In the blend's curve and
// depth, one of the two conventions goes on top as it is.
pub proof fn any_blend_takes_a_window(diagram: Diagram, id: Int, wire: Wire) {
  require diagram.wires.get(Socket(id, :top)) == wire and wire.chain.is_empty()

  spec window = diagram.stage(wire.from).format
  spec blend = diagram.stage(id).format
  claim if window.curve == blend.curve and window.depth == blend.depth {
    (check_wire(diagram, Socket(id, :top)) is none)
      == (window.alpha == :opaque or (window.alpha == :straight) == (blend.alpha == :straight))
  }
}

// Each socket's stage is wired to the next socket, and the last socket's stage reads alpha.
pub spec fn is_path_to_alpha_reader(diagram: Diagram, path: [Socket]) -> Bool {
  first = path.first() else return false
  if path.size == 1 {
    return diagram.stages.get(first.stage) is some(stage) and reads_alpha(stage)
  }

  diagram.wires.get(path[1])?.from == first.stage and is_path_to_alpha_reader(diagram, path[1..])
}

// The second rule: no proposed chain, and no clean one, drops transparency that a blend or an
// output with alpha needs, however much later.
pub proof fn proposals_keep_transparency(
  diagram: Diagram,
  path: [Socket],
  wire: Wire,
  chain: List<Converter>,
) {
  require is_path_to_alpha_reader(diagram, path)
  require diagram.wires.get(path[0]) == wire
  require check_wire(diagram, path[0]) is some(it)
    and (it.proposal() == chain or it.clean_chain() == chain)

  spec start = diagram.stage(wire.from).format
  claim if start.alpha != :opaque {
    every i in 0..chain.size { carried(start, chain[..i + 1]).alpha != :opaque }
  }

  every_path_is_found(diagram, path)
}

// The harm: pixels never turn solid on their way to such a stage unreported, whoever made the
// chain.
pub proof fn lost_transparency_is_reported(diagram: Diagram, path: [Socket], wire: Wire, at: Int) {
  require is_path_to_alpha_reader(diagram, path)
  require diagram.wires.get(path[0]) == wire and 0 <= at < wire.chain.size

  spec start = diagram.stage(wire.from).format
  claim if start.alpha != :opaque and carried(start, wire.chain[..at + 1]).alpha == :opaque {
    check_wire(diagram, path[0])?.state is some(:mismatch(_))
  }

  every_path_is_found(diagram, path)
}

proof fn every_path_is_found(diagram: Diagram, path: [Socket]) {
  require is_path_to_alpha_reader(diagram, path)
  claim diagram.needs_transparency(path[0].stage)

  if path.size > 1 { every_path_is_found(diagram, path[1..]) }
}
