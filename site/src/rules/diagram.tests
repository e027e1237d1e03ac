import ./examples { Example }
import ./format { Format }
import ./helpers { add_named, client, first_wire, in_a_row, screen }
import ./stock { stock_chain }
import ./stage { Kind }

fn pipeline() -> Diagram {
  in_a_row([
    (:buffer(:icon), client),
    (:scale(200), client),
    (:blend(100), client),
    (:output, screen),
  ])
}

test "a wire can't close a loop, however long" {
  var diagram = pipeline()
  expect diagram.connect(2, first_wire) fails Refusal.would_loop
  expect diagram.connect(3, first_wire) fails Refusal.would_loop
  expect diagram == pipeline()
}

test "a wire needs an outlet and a socket" {
  diagram = pipeline()
  expect diagram.refusal(4, Socket(3, :bottom)) == :no_such_end
  expect diagram.refusal(1, Socket(2, :top)) == :no_such_end
  expect diagram.refusal(9, first_wire) == :no_such_end
  expect diagram.refusal(1, Socket(3, :bottom)) is none
}

test "a wire keeps its converters whatever its source, until it or its source is deleted" {
  var diagram = pipeline()
  (socket, chain) = (Socket(4, :main), stock_chain(["Drop alpha"]))
  diagram.set_chain(socket, chain)
  for from in [3, 2] {
    diagram.connect(from, socket)
    expect diagram.wires.get(socket) == Wire { from, chain }
  }

  expect diagram.connect(4, socket) fails Refusal.no_such_end
  expect diagram.wires.get(socket) == Wire { from: 2, chain }
  if each(true, false) { diagram.disconnect(socket) } else { diagram.remove_stage(2) }
  diagram.connect(3, socket)
  expect diagram.wires.get(socket) == Wire { from: 3 }
}

test "removing a stage removes its wires and no others" {
  var diagram = pipeline()
  diagram.remove_stage(2)
  expect diagram.stages.keys() == [1, 3, 4] and diagram.wires.keys() == [Socket(4, :main)]
}

type Id = Int where 1 <= it <= 6
type Edit = add(Kind, Format) | remove(Id) | connect(Id, Id, Inlet) | disconnect(Id, Inlet)

// A slow model that walks forward, and would never end if there were a loop.
fn reaches_reader(diagram: Diagram, id: Int) -> Bool {
  onward =
    diagram.wires.count((socket, wire) => wire.from == id and reaches_reader(diagram, socket.stage))
  (kind, alpha) = (diagram.stage(id).kind, diagram.stage(id).format.alpha)
  onward > 0 or kind is :blend(_) or (kind == :output and alpha != :opaque)
}

test "no edits make a loop, and just the stages that reach a blend or an output with alpha need it" (
  edits: List<Edit>,
) {
  var diagram = pipeline()
  for change in edits {
    match change {
      :add(kind, format) => _ = add_named(edit diagram, "", kind, format)
      :remove(id) => diagram.remove_stage(id)
      :connect(from, to, inlet) => diagram.connect(from, Socket(to, inlet)) catch _ { continue }
      :disconnect(to, inlet) => diagram.disconnect(Socket(to, inlet))
    }
  }

  for id, _ in diagram.stages {
    expect diagram.needs_transparency(id) == reaches_reader(diagram, id)
  }
}

test "a renamed converter keeps its place in the list and in each chain" {
  var diagram = pipeline()
  diagram.set_chain(Socket(4, :main), stock_chain(["Drop alpha", "Pack to 8-bit"]))
  diagram.put_converter("Drop alpha", Converter { ..diagram.converters[2], name: "Flatten" })
  expect diagram.converters[2].name == "Flatten" and diagram.converters.size == 14
  expect diagram.wires.get(Socket(4, :main))?.chain.map(it => it.name).join(", ")
    == "Flatten, Pack to 8-bit"
}

test "a converter that takes a deleted stock one's name takes its place in an example's wires" {
  var diagram = Example.fringes.diagram(converters: stock_chain(["Decode PQ"]))
  renamed = Converter { ..diagram.converters[0], name: "Premultiply" }
  diagram.put_converter("Decode PQ", renamed)
  expect diagram.wires.get(Socket(4, :main))?.chain == stock_chain(["sRGB sampler"]) + [renamed]
}

test "a deleted converter leaves every chain, and the others stay in order" {
  var diagram = pipeline()
  chain = stock_chain(["Drop alpha", "Widen to 16F", "Drop alpha", "Pack to 8-bit"])
  for socket in diagram.wires.keys() { diagram.set_chain(socket, chain) }
  diagram.remove_converter("Drop alpha")
  expect diagram.wires.all(
    (_, wire) => wire.chain == stock_chain(["Widen to 16F", "Pack to 8-bit"])
  )
}
