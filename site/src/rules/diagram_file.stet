// Reads a diagram from a file or from storage, where it may have been edited by hand.
import json { Json }
import ./converter { Converter }
import ./diagram { Diagram, Socket, Wire, are_joined }
import ./flow { are_among, has_no_loop }
import ./stage { Stage }

// A diagram as it's written, which nothing has checked yet.
pub data Parts is Json {
  stages: Map<Int, Stage>,
  wires: Map<Socket, Wire>,
  converters: List<Converter>,
}

pub fn Parts.new(diagram: Diagram) -> Parts {
  Parts { stages: diagram.stages, wires: diagram.wires, converters: diagram.converters }
}

// Draws each wire as the page would, so that it's refused for the same reasons.
pub fn Parts.assembled(self) -> Diagram? {
  // The harm: a diagram that the page has saved is never refused or altered.
  claim if are_joined(@stages, @wires) and has_no_loop(@wires) {
    result is some(it)
      and identical(it.stages, @stages)
      and it.wires == @wires
      and it.converters == @converters
  }

  var diagram = Diagram(converters: @converters, stages: @stages)
  for socket, wire in @wires {
    invariant identical(diagram.stages, @stages) and diagram.converters == @converters
    invariant every other: Socket {
      diagram.wires.get(other) == if _rest.has(other) { none } else { @wires.get(other) }
    }

    proof flow.more_wires_keep_a_flow(diagram.wires, @wires, socket.stage, wire.from)
    diagram.connect(wire.from, socket) catch _ { return none }
    diagram.set_chain(socket, wire.chain)
  }

  diagram
}

// Returns none unless it's a diagram that the page could have made.
pub fn read_diagram(text: Str) -> Diagram? {
  diagram = try json.try_decode<Parts>(text)?.assembled()
  names = diagram.converters.map(it => it.name)
  if names.any(name => name.is_blank()) or Set.of(names).size < names.size { return none }
  diagram
}

pub fn write_diagram(diagram: Diagram) -> Text { json.encode(Parts(diagram)) }
