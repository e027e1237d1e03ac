// Reads a diagram from a file or from storage, where it may have been edited by hand.
import json
import ./diagram { Diagram }

// Returns none unless it's a diagram that the page could have made.
pub fn read_diagram(text: Str) -> Diagram? {
  diagram = try json.try_decode<Diagram>(text)
  if diagram.wires.any((socket, wire) => diagram.refusal(wire.from, socket) is not none) {
    return none
  }

  names = diagram.converters.map(it => it.name)
  if names.any(name => name.is_blank()) or Set.of(names).size < names.size { return none }
  diagram
}
