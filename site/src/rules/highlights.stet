// Follows HDR pixels from the window buffers, to the wires on which their highlights clip.
import ./diagram { Diagram, Socket, Wire }
import ./flow { Hops }
import ./meaning { carried, holds_hdr, is_hdr_source }

// Each format that pixels are given on the wire holds HDR, and the last of those is its stage's.
spec fn passes_hdr(diagram: Diagram, socket: Socket) -> Bool {
  wire = diagram.wires.get(socket) else return false
  start = diagram.stages.get(wire.from)?.format else return false
  end = diagram.stages.get(socket.stage)?.format else return false
  holds_hdr(end)
    and every i in 0..wire.chain.size { holds_hdr(carried(start, wire.chain[..i + 1])) }
}

spec fn gives_hdr_within(diagram: Diagram, id: Int, hops: Int) -> Bool {
  if diagram.stages.get(id) is some(stage) and is_hdr_source(stage) { return true }
  hops > 0 and any socket, wire in diagram.wires {
    socket.stage == id
      and passes_hdr(diagram, socket)
      and gives_hdr_within(diagram, wire.from, hops - 1)
  }
}

// The stage is a PQ window buffer, or a path of wires that pass HDR leads to it from one.
spec fn gives_hdr(diagram: Diagram, id: Int) -> Bool {
  any hops: Hops { gives_hdr_within(diagram, id, hops.count) }
}

spec fn clips(diagram: Diagram, socket: Socket) -> Bool {
  diagram.wires.get(socket) is some(wire)
    and gives_hdr(diagram, wire.from)
    and not passes_hdr(diagram, socket)
}

pub fn clipping_wires(diagram: Diagram) -> List<Socket> {
  claim every socket: Socket { result.has(socket) == clips(diagram, socket) }
  claim result.all_distinct(socket => socket)
  claim terminates

  hdr = hdr_stages(diagram)
  diagram.wires.keys().filter(socket => {
    wire = diagram.wires.get(socket) else panic("the wire exists")
    hdr.has(wire.from) and not keeps_highlights(diagram, socket, wire)
  })
}

fn keeps_highlights(diagram: Diagram, socket: Socket, wire: Wire) -> Bool {
  proved require diagram.wires.get(socket) == wire
  claim result == passes_hdr(diagram, socket)

  start = diagram.stage(wire.from).format
  var format = start
  for at, converter in wire.chain {
    invariant format == carried(start, wire.chain[..at])

    format = converter.output(format)
    if not format.has_headroom() { return false }
  }

  diagram.stage(socket.stage).format.has_headroom()
}

spec fn has_every_source(group: Set<Int>, diagram: Diagram) -> Bool {
  every id, stage in diagram.stages {
    if is_hdr_source(stage) { group.has(id) }
  }
}

spec fn has_no_way_out(group: Set<Int>, diagram: Diagram) -> Bool {
  every socket, wire in diagram.wires {
    if group.has(wire.from) and passes_hdr(diagram, socket) { group.has(socket.stage) }
  }
}

// Returns the stages that put out HDR pixels.
fn hdr_stages(diagram: Diagram) -> Set<Int> {
  claim every id in result { gives_hdr(diagram, id) }
  claim every id: Int {
    every hops: Hops {
      if gives_hdr_within(diagram, id, hops.count) { result.has(id) }
    }
  } by {
    no_hdr_gets_out(diagram, result, id, hops.count)
  }

  var found = Set.of(diagram.stages.keys().filter(id => {
    stage = diagram.stage(id)
    stage.kind is :buffer(_) and stage.format.curve == :pq
  }))

  loop {
    invariant every id in found { gives_hdr(diagram, id) }
    invariant has_every_source(found, diagram)
    decreases diagram.stages.keys().count(id => not found.has(id))

    socket = way_out(diagram, found) else return found
    proof hdr_passes_on(diagram, socket)
    found.add(socket.stage)
  }
}

// Returns a wire by which pixels leave the group with their highlights.
fn way_out(diagram: Diagram, group: Set<Int>) -> Socket? {
  claim if result is none { has_no_way_out(group, diagram) }
  claim if result is some(socket) {
    diagram.wires.get(socket) is some(wire)
      and group.has(wire.from)
      and not group.has(socket.stage)
      and passes_hdr(diagram, socket)
  }

  for socket, wire in diagram.wires {
    is_leaving = group.has(wire.from) and not group.has(socket.stage)
    if is_leaving and keeps_highlights(diagram, socket, wire) { return socket }
  }

  none
}

// The harm: PQ video never gets to a stage that can't hold it, by any path, without a warning on
// that path.
pub proof fn lost_highlights_are_reported(diagram: Diagram, path: [Socket]) {
  require is_path_from_hdr_source(diagram, path)

  spec end = diagram.stage(path[path.size - 1].stage).format
  claim if end.curve != :pq and end.depth != :half and clipping_wires(diagram) returns named {
    any socket in path { named.has(socket) }
  }

  hdr_passes_or_clips(diagram, path)
}

// The first socket is wired from a PQ window buffer, and each other from the stage before it.
pub spec fn is_path_from_hdr_source(diagram: Diagram, path: [Socket]) -> Bool {
  last = path.last() else return false
  wire = diagram.wires.get(last) else return false
  if path.size == 1 {
    return diagram.stages.get(wire.from) is some(it) and is_hdr_source(it)
  }

  wire.from == path[path.size - 2].stage and is_path_from_hdr_source(diagram, path[..path.size - 1])
}

// The rest are lemmas.

proof fn hdr_passes_or_clips(diagram: Diagram, path: [Socket]) {
  require is_path_from_hdr_source(diagram, path)

  spec last = path[path.size - 1]
  claim (passes_hdr(diagram, last) and gives_hdr(diagram, last.stage))
    or any socket in path { clips(diagram, socket) }

  if path.size > 1 { hdr_passes_or_clips(diagram, path[..path.size - 1]) }
  hdr_passes_on(diagram, last)
}

proof fn hdr_passes_on(diagram: Diagram, socket: Socket) {
  claim if diagram.wires.get(socket) is some(wire)
      and gives_hdr(diagram, wire.from)
      and passes_hdr(diagram, socket) {
    gives_hdr(diagram, socket.stage)
  }

  wire = diagram.wires.get(socket) else return
  prove every hops: Hops {
    if gives_hdr_within(diagram, wire.from, hops.count) and passes_hdr(diagram, socket) {
      gives_hdr_within(diagram, socket.stage, Hops { count: max(hops.count, 0) + 1 }.count)
    }
  }
}

proof fn no_hdr_gets_out(diagram: Diagram, group: Set<Int>, id: Int, hops: Int) {
  require has_every_source(group, diagram) and has_no_way_out(group, diagram)
  claim if gives_hdr_within(diagram, id, hops) { group.has(id) }

  if hops <= 0 { return }
  prove every _, wire in diagram.wires {
    if gives_hdr_within(diagram, wire.from, hops - 1) { group.has(wire.from) }
  } by {
    no_hdr_gets_out(diagram, group, wire.from, hops - 1)
  }
}
