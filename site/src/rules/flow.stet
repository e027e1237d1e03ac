// Where pixels can get to along the wires, for the claims to judge the code by.
import ./diagram { Socket, Wire }

type Wires = Map<Socket, Wire>

// A proof's own number, which has no limit.
pub spec data Hops { count: Int }

spec fn flows_within(wires: Wires, from: Int, to: Int, hops: Int) -> Bool {
  if from == to { return true }
  hops > 0 and any socket, wire in wires {
    wire.from == from and flows_within(wires, socket.stage, to, hops - 1)
  }
}

// The two stages are the same, or some path of wires leads from the first to the second.
pub spec fn flows(wires: Wires, from: Int, to: Int) -> Bool {
  any hops: Hops { flows_within(wires, from, to, hops.count) }
}

pub spec fn has_no_loop(wires: Wires) -> Bool {
  every socket, wire in wires { not flows(wires, socket.stage, wire.from) }
}

// No wire comes into the group from outside it.
pub spec fn is_closed(wires: Wires, group: Set<Int>) -> Bool {
  every socket, wire in wires {
    if group.has(socket.stage) { group.has(wire.from) }
  }
}

// Each of the wires is one of the others too, though its chain may differ.
pub spec fn are_among(wires: Wires, others: Wires) -> Bool {
  every socket, wire in wires { others.get(socket)?.from == wire.from }
}

// The rest are lemmas. Those that take `hops` go by induction on it.

pub proof fn flows_from_source(wires: Wires, socket: Socket, wire: Wire, to: Int) {
  require wires.get(socket) == wire and flows(wires, socket.stage, to)
  claim flows(wires, wire.from, to)

  prove every hops: Hops {
    if flows_within(wires, socket.stage, to, hops.count) {
      flows_within(wires, wire.from, to, Hops { count: max(hops.count, 0) + 1 }.count)
    }
  }
}

pub proof fn nothing_flows_in(wires: Wires, group: Set<Int>, from: Int, to: Int) {
  require is_closed(wires, group) and group.has(to) and flows(wires, from, to)
  claim group.has(from)

  prove every hops: Hops {
    if flows_within(wires, from, to, hops.count) { group.has(from) }
  } by {
    nothing_flows_in_within(wires, group, from, to, hops.count)
  }
}

proof fn nothing_flows_in_within(wires: Wires, group: Set<Int>, from: Int, to: Int, hops: Int) {
  require is_closed(wires, group) and group.has(to) and flows_within(wires, from, to, hops)
  claim group.has(from)

  if from == to { return }
  prove every socket, _ in wires {
    if flows_within(wires, socket.stage, to, hops - 1) { group.has(socket.stage) }
  } by {
    nothing_flows_in_within(wires, group, socket.stage, to, hops - 1)
  }
}

pub proof fn more_wires_keep_a_flow(wires: Wires, more: Wires, from: Int, to: Int) {
  require are_among(wires, more)
  claim if flows(wires, from, to) { flows(more, from, to) }

  prove every hops: Hops {
    if flows_within(wires, from, to, hops.count) { flows_within(more, from, to, hops.count) }
  } by {
    more_wires_keep_a_flow_within(wires, more, from, to, hops.count)
  }
}

proof fn more_wires_keep_a_flow_within(wires: Wires, more: Wires, from: Int, to: Int, hops: Int) {
  require are_among(wires, more) and flows_within(wires, from, to, hops)
  claim flows_within(more, from, to, hops)

  if from == to { return }
  prove every socket, _ in wires {
    if flows_within(wires, socket.stage, to, hops - 1) {
      flows_within(more, socket.stage, to, hops - 1)
    }
  } by {
    more_wires_keep_a_flow_within(wires, more, socket.stage, to, hops - 1)
  }
}

pub proof fn fewer_wires_make_no_loop(wires: Wires, more: Wires) {
  require are_among(wires, more) and has_no_loop(more)
  claim has_no_loop(wires)

  prove every socket, wire in wires { not flows(wires, socket.stage, wire.from) } by {
    more_wires_keep_a_flow(wires, more, socket.stage, wire.from)
  }
}

// Apart from one wire, from `source` into `added`, the later wires were all there before.
pub spec fn adds_at_most(before: Wires, after: Wires, source: Int, added: Socket) -> Bool {
  every socket, wire in after {
    before.get(socket)?.from == wire.from or (socket == added and wire.from == source)
  }
}

pub proof fn new_wire_makes_no_loop(before: Wires, after: Wires, source: Int, added: Socket) {
  require adds_at_most(before, after, source, added)
  require has_no_loop(before) and not flows(before, added.stage, source)
  claim has_no_loop(after)

  prove every socket, wire in after {
    every hops: Hops { not flows_within(after, socket.stage, wire.from, hops.count) }
  } by {
    new_flows_use_the_wire(before, after, source, added, socket.stage, wire.from, hops.count)
    if before.get(socket) is some(it) and flows(before, socket.stage, source) {
      flows_from_source(before, socket, it, source)
    }

    flows_join(before, added.stage, wire.from, source)
  }
}

proof fn new_flows_use_the_wire(
  before: Wires,
  after: Wires,
  source: Int,
  added: Socket,
  from: Int,
  to: Int,
  hops: Int,
) {
  require adds_at_most(before, after, source, added)
  claim if flows_within(after, from, to, hops) { flows_given(before, source, added, from, to) }

  if from == to or hops <= 0 { return }
  prove every socket, wire in after {
    if wire.from == from and flows_within(after, socket.stage, to, hops - 1) {
      flows_given(before, source, added, from, to)
    }
  } by {
    new_flows_use_the_wire(before, after, source, added, socket.stage, to, hops - 1)
    if before.get(socket) is some(it) {
      if flows(before, socket.stage, to) { flows_from_source(before, socket, it, to) }
      if flows(before, socket.stage, source) { flows_from_source(before, socket, it, source) }
    }
  }
}

// There's a path already, or there are paths to and from the ends of the added wire.
spec fn flows_given(wires: Wires, source: Int, added: Socket, from: Int, to: Int) -> Bool {
  flows(wires, from, to) or (flows(wires, from, source) and flows(wires, added.stage, to))
}

proof fn flows_join(wires: Wires, from: Int, middle: Int, to: Int) {
  claim if flows(wires, from, middle) and flows(wires, middle, to) { flows(wires, from, to) }

  prove every hops: Hops {
    if flows_within(wires, from, middle, hops.count) and flows(wires, middle, to) {
      flows(wires, from, to)
    }
  } by {
    flows_join_within(wires, from, middle, to, hops.count)
  }
}

proof fn flows_join_within(wires: Wires, from: Int, middle: Int, to: Int, hops: Int) {
  require flows_within(wires, from, middle, hops) and flows(wires, middle, to)
  claim flows(wires, from, to)

  if from == middle { return }
  prove every socket, wire in wires {
    if flows_within(wires, socket.stage, middle, hops - 1) { flows(wires, wire.from, to) }
  } by {
    flows_join_within(wires, socket.stage, middle, to, hops - 1)
    flows_from_source(wires, socket, wire, to)
  }
}
