// Where pixels can get to along the wires, for the claims to judge the code by.
import ./diagram { Socket, Wire }

type Wires = Map<Socket, Wire>

// A proof's own number, which has no limit.
spec data Hops { count: Int }

spec fn flows_within(wires: Wires, from: Int, to: Int, hops: Int) -> Bool {
  if from == to { return true }
  hops > 0 and any socket, wire in wires {
    wire.from == from and flows_within(wires, socket.stage, to, hops - 1)
  }
}

// The two stages are the same, or some path of wires leads from the first to the second.
pub spec fn flows(wires: Wires, from: Int, to: Int) -> Bool {
  any hops: Hops { flows_within(wires, from, to, hops.count) }
}

// No wire comes into the group from outside it.
pub spec fn is_closed(wires: Wires, group: Set<Int>) -> Bool {
  every socket, wire in wires {
    if group.has(socket.stage) { group.has(wire.from) }
  }
}

// Each of the wires is one of the others too, though its chain may differ.
pub spec fn are_among(wires: Wires, others: Wires) -> Bool {
  every socket, wire in wires { others.get(socket)?.from == wire.from }
}

pub proof fn flows_to_itself(wires: Wires, id: Int) {
  claim flows(wires, id, id)

  prove flows_within(wires, id, id, Hops { count: 0 }.count)
}

pub proof fn flows_from_source(wires: Wires, socket: Socket, wire: Wire, to: Int) {
  require wires.get(socket) == wire and flows(wires, socket.stage, to)
  claim flows(wires, wire.from, to)

  prove every hops: Hops {
    if flows_within(wires, socket.stage, to, hops.count) {
      flows_within(wires, wire.from, to, Hops { count: max(hops.count, 0) + 1 }.count)
    }
  }
}

pub proof fn nothing_flows_in(wires: Wires, group: Set<Int>, from: Int, to: Int) {
  require is_closed(wires, group) and group.has(to) and flows(wires, from, to)
  claim group.has(from)

  prove every hops: Hops {
    if flows_within(wires, from, to, hops.count) { group.has(from) }
  } by {
    nothing_flows_in_within(wires, group, from, to, hops.count)
  }
}

proof fn nothing_flows_in_within(wires: Wires, group: Set<Int>, from: Int, to: Int, hops: Int) {
  require is_closed(wires, group) and group.has(to) and flows_within(wires, from, to, hops)
  claim group.has(from)

  if from == to { return }
  prove every socket, _ in wires {
    if flows_within(wires, socket.stage, to, hops - 1) { group.has(socket.stage) }
  } by {
    nothing_flows_in_within(wires, group, socket.stage, to, hops - 1)
  }
}

pub proof fn more_wires_keep_a_flow(wires: Wires, more: Wires, from: Int, to: Int) {
  require are_among(wires, more)
  claim if flows(wires, from, to) { flows(more, from, to) }

  prove every hops: Hops {
    if flows_within(wires, from, to, hops.count) { flows_within(more, from, to, hops.count) }
  } by {
    more_wires_keep_a_flow_within(wires, more, from, to, hops.count)
  }
}

proof fn more_wires_keep_a_flow_within(wires: Wires, more: Wires, from: Int, to: Int, hops: Int) {
  require are_among(wires, more) and flows_within(wires, from, to, hops)
  claim flows_within(more, from, to, hops)

  if from == to { return }
  prove every socket, _ in wires {
    if flows_within(wires, socket.stage, to, hops - 1) {
      flows_within(more, socket.stage, to, hops - 1)
    }
  } by {
    more_wires_keep_a_flow_within(wires, more, socket.stage, to, hops - 1)
  }
}
