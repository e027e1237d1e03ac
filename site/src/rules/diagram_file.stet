// Reads a diagram from a file or from storage, where it may have been edited by hand.
import json { Json }
import ./converter { Converter, can_be_listed, is_proper_list }
import ./diagram { Diagram, Socket, Wire, are_joined, is_known }
import ./flow { has_no_loop }
import ./stage { Stage }
import ./stock { as_listed }

// A diagram as it's written, which nothing has checked yet.
pub data Parts is Json {
  stages: Map<Int, Stage>,
  wires: Map<Socket, Wire>,
  converters: List<Converter>,
}

pub fn Parts.new(diagram: Diagram) -> Parts {
  Parts { stages: diagram.stages, wires: diagram.wires, converters: diagram.converters }
}

spec fn Parts.are_sound(self) -> Bool {
  are_joined(@stages, @wires)
    and has_no_loop(@wires)
    and is_proper_list(@converters)
    and every _, wire in @wires {
      every converter in wire.chain { is_known(converter, @converters) }
    }
}

// Draws each wire as the page would, so that it's refused for the same reasons.
pub fn Parts.assembled(self) -> Diagram? {
  claim if @are_sound() {
    result is some(it)
      and identical(it.stages, @stages)
      and it.wires == @wires
      and it.converters == @converters
  }

  if not can_be_listed(@converters) { return none }
  var diagram = Diagram(converters: @converters, stages: @stages)
  for socket, wire in @wires {
    invariant identical(diagram.stages, @stages) and diagram.converters == @converters
    invariant not @are_sound() or every other: Socket {
      diagram.wires.get(other) == if _rest.has(other) { none } else { @wires.get(other) }
    }

    prove if @are_sound() { not flow.flows(diagram.wires, socket.stage, wire.from) } by {
      flow.more_wires_keep_a_flow(diagram.wires, @wires, socket.stage, wire.from)
    }

    diagram.connect(wire.from, socket) catch _ { return none }

    // The first version could leave a stock converter in a wire after another had taken its name.
    // Such a diagram mustn't be lost, so the list's replaces it, as it now does on renaming.
    chain = wire.chain.map(it => as_listed(it, @converters))
    prove if @are_sound() { chain == wire.chain }
    if not chain.all(it => is_known(it, @converters)) { return none }
    diagram.set_chain(socket, chain)
  }

  diagram
}

// The harm: whatever edits led to a diagram, its parts are never refused or altered.
pub proof fn parts_make_the_same_diagram(diagram: Diagram) {
  claim Parts(diagram).assembled() is some(it)
    and identical(it.stages, diagram.stages)
    and it.wires == diagram.wires
    and it.converters == diagram.converters
}

// Returns none unless its wires and converters make a sound Diagram. That asks less than the page
// does: a stage may have any id, name and place, and a converter may change the curve of any alpha.
pub fn read_diagram(text: Str) -> Diagram? { json.try_decode<Parts>(text)?.assembled() }

pub fn write_diagram(diagram: Diagram) -> Text { json.encode(Parts(diagram)) }
