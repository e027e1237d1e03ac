import ./converter { Cost }
import ./examples { Example }
import ./format { Depth, Pattern }
import ./helpers { add_named, client }
import ./mending { insert_all_chains }
import ./stage { Inlet, Kind }
import ./stock { stock_converters }

// The first version of the page wrote this, so people may have such files. Don't edit it.
const first_version: [u8] = embed "first_version.json"

test "every example reads back as it was written" (example: Example) {
  expect read_diagram(write_diagram(example.diagram())) == example.diagram()
}

test "a loop, a loose end, a missing socket, a repeated name and a negative cost are refused" {
  text = write_diagram(Example.fringes.diagram())
  expect read_diagram(text.replace(`"from":1`, `"from":6`)) is none
  expect read_diagram(text.replace(`"from":1`, `"from":99`)) is none
  expect read_diagram(text.replace(`"inlet":"main"`, `"inlet":"top"`)) is none
  expect read_diagram(text.replace("Decode PQ", "Encode PQ")) is none
  expect read_diagram(text.replace(`"cost":7`, `"cost":-7`)) is none
}

test "what the first version saved is still read" {
  var diagram = Example.matching.diagram(converters: stock_converters[..2])
  diagram.set_chain(Socket(5, :main), stock_converters)
  expect read_diagram(first_version.utf8_lossy()) == diagram
}

const zoom_socket = Socket(4, :main)

fn read_altered(alter: fn(edit Parts)) -> Diagram? {
  var parts = Parts(Example.fringes.diagram())
  alter(edit parts)
  read_diagram(json.encode(parts))
}

fn read_with_in_wire(converter: Converter) -> Diagram? {
  read_altered(it => it.wires[zoom_socket] = Wire { from: 1, chain: [converter] })
}

test "a wire's converter is refused if it isn't the list's" {
  premultiply = stock_converters[0]
  expect read_with_in_wire(premultiply) is not none
  expect read_with_in_wire(Converter { ..premultiply, cost: 0, gives: Pattern { alpha: :opaque } })
    is none
  expect read_with_in_wire(Converter { ..premultiply, cost: 0 }) is none
  expect read_with_in_wire(Converter { ..premultiply, takes: Pattern {} }) is none
  expect read_with_in_wire(Converter { ..premultiply, name: "Unlisted" }) is none
}

test "a listed converter is refused if its name is blank or padded, or if it gives nothing" {
  expect read_altered(it => it.converters[13].name = "Mine") is not none
  expect read_altered(it => it.converters[13].name = "") is none
  expect read_altered(it => it.converters[13].name = "Premultiply ") is none
  expect read_altered(it => it.converters[13].gives = Pattern {}) is none
}

test "a listed converter may change the curve of any alpha, though the form wouldn't save it" {
  diagram = read_altered(it => it.converters[13].takes.alpha = none) else panic("it's read")
  expect diagram.converters[13].changes_curve_of_any_alpha()
}

test "a stock converter in a wire gives way to the list's one of that name" {
  diagram = read_altered(it => it.converters[0].cost = 9) else panic("it's read")
  expect diagram.wires.get(zoom_socket)?.chain.last() == diagram.converters[0]
}

type Id = Int where 1 <= it <= 7

// There are few names, and the examples' wires hold the stock ones, so that they often collide.
table Name    | text: Str {
  premultiply | "Premultiply"
  drop        | "Drop alpha"
  mine        | "Mine"
}

type Edit =
  | open(Example)
  | add(Kind)
  | remove(Id)
  | connect(Id, Id, Inlet)
  | append(u8, Name)
  | put(Name, Name, Cost, Depth)
  | delete(Name)
  | restore
  | mend

fn apply(edit diagram: Diagram, change: Edit) {
  match change {
    :open(example) => diagram = example.diagram(converters: diagram.converters)
    :add(kind) => _ = add_named(edit diagram, "", kind, client)
    :remove(id) => diagram.remove_stage(id)
    :connect(from, to, inlet) => diagram.connect(from, Socket(to, inlet)) catch _ { return }
    :append(pick, name) => {
      socket = diagram.wires.keys().get(pick % 4) else return
      converter = diagram.converters.first_where(it => it.name == name.text) else return
      diagram.set_chain(socket, (diagram.wires.get(socket)?.chain else []) + [converter])
    }
    :put(name, new_name, cost, depth) => {
      if name != new_name and diagram.converters.any(it => it.name == new_name.text) { return }
      diagram.put_converter(
        name.text,
        Converter(new_name.text, cost, Pattern {}, Pattern { depth }),
      )
    }
    :delete(name) => diagram.remove_converter(name.text)
    :restore => for it in stock_converters { diagram.put_converter(it.name, it) }
    :mend => insert_all_chains(edit diagram, :cheapest)
  }
}

test "a diagram reads back in the same order after every edit" (edits: List<Edit>) {
  var diagram = Example.fringes.diagram()
  for change in edits {
    apply(edit diagram, change)
    read_back = read_diagram(write_diagram(diagram))
    expect read_back == diagram and read_back?.wires.keys() == diagram.wires.keys()
  }
}
