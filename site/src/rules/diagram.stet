// The stages, the wires between them, and the maintainer's list of converters.
import json { Json }
import ./converter { Converter, can_be_listed, is_proper_list, total_cost }
import ./flow { are_among, flows, has_no_loop, is_closed }
import ./meaning { reads_alpha }
import ./stage { Inlet, Point, Stage }
import ./stock { stock_converters }

pub data Socket is Json { stage: Int, inlet: Inlet }

pub fn Socket.new(stage: Int, inlet: Inlet) -> Socket { Socket { stage, inlet } }

// `chain` has the converters that have been inserted in the wire.
pub data Wire is Json { from: Int, chain: List<Converter> = [] }

pub table Refusal | message: Str {
  no_such_end     | "A wire has to run from an outlet to a socket."
  would_loop      | "That wire would feed a stage its own output."
}

// Wires are kept by their socket, so that a socket can't have two.
pub type Diagram {
  pub readonly stages: Map<Int, Stage>,
  pub readonly wires: Map<Socket, Wire>,
  pub readonly converters: List<Converter>,
}
  // No wire has a loose end.
  claim every socket, wire in @wires { @stages.has(socket.stage) and @stages.has(wire.from) }
  claim are_joined(@stages, @wires) and has_no_loop(@wires)
  claim is_proper_list(@converters)
  claim every _, wire in @wires {
    every converter in wire.chain { is_known(converter, @converters) }
  }

// A wire holds the list's converters, and any stock one whose name the list lacks. Such a one comes
// with an example or a file, and Mend more like this copies it to other wires.
pub fn is_known(converter: Converter, list: [Converter]) -> Bool {
  list.has(converter)
    or (stock_converters.has(converter) and list.all(it => it.name != converter.name))
}

// The harm: the board shows only a converter's name, so a name mustn't stand for two things.
pub proof fn a_name_means_one_converter(diagram: Diagram, socket: Socket, wire: Wire) {
  require diagram.wires.get(socket) == wire
  claim every inserted in wire.chain {
    every listed in diagram.converters {
      if listed.name == inserted.name { listed == inserted }
    }
  }

  claim every it in wire.chain { diagram.converters.has(it) or stock_converters.has(it) }
}

// Each wire runs from an outlet to a socket that its stage has.
pub spec fn are_joined(stages: Map<Int, Stage>, wires: Map<Socket, Wire>) -> Bool {
  every socket, wire in wires { has_ends(stages, wire.from, socket) }
}

spec fn has_ends(stages: Map<Int, Stage>, from: Int, socket: Socket) -> Bool {
  source = stages.get(from) else return false
  target = stages.get(socket.stage) else return false
  source.kind != :output and match target.kind {
    :buffer(_) => false
    :blend(_) => socket.inlet != :main
    :scale(_) | :output => socket.inlet == :main
  }
}

pub fn Diagram.new(
  converters: [Converter] = stock_converters,
  stages: Map<Int, Stage> = Map(),
) -> Diagram {
  require can_be_listed(converters)

  Diagram { stages, wires: Map(), converters }
}

pub fn Diagram.stage(self, id: Int) -> read Stage {
  require @stages.has(id)

  @stages.get(id) else panic("the stage exists")
}

pub fn Diagram.inserted_cost(self) -> Int { @wires.values().sum(wire => total_cost(wire.chain)) }

// The harm that these two rule out is an edit that loses work elsewhere in the diagram.
pub spec fn Diagram.keeps_stages_of(self, before: Diagram, edited: Int) -> Bool {
  every id: Int {
    id == edited or identical(@stages.get(id), before.stages.get(id))
  }
}

pub spec fn Diagram.differs_only_at(self, before: Diagram, edited: Socket) -> Bool {
  identical(@stages, before.stages) and @converters == before.converters and every socket: Socket {
    socket == edited or @wires.get(socket) == before.wires.get(socket)
  }
}

// Returns the new stage's id.
pub fn Diagram.add_stage(edit self, stage: Stage) -> Int {
  claim not (old @stages).has(result) and @stages.has(result)
  claim @keeps_stages_of(old self, result)
  claim identical(@wires, old @wires) and @converters == old @converters

  var id = 1
  while @stages.has(id) { id += 1 }
  @stages[id] = stage
  id
}

// A stage keeps its sockets and its outlet, since wires may be on them.
pub fn Diagram.replace_stage(edit self, id: Int, stage: Stage) {
  require if @stages.get(id) is some(it) { it.kind.has_ports_of(stage.kind) } else { true }
  claim if (old @stages).has(id) { @stages.get(id) is some(it) and identical(it, stage) }
  claim @keeps_stages_of(old self, id)
  claim identical(@wires, old @wires) and @converters == old @converters

  if @stages.has(id) { @stages[id] = stage }
}

pub fn Diagram.remove_stage(edit self, id: Int) {
  claim not @stages.has(id) and @keeps_stages_of(old self, id) and @converters == old @converters
  claim every socket, wire in old @wires {
    socket.stage == id or wire.from == id or @wires.get(socket) == wire
  }

  @wires.retain((socket, wire) => socket.stage != id and wire.from != id)
  @stages.retain((other, _) => other != id)
  proof flow.fewer_wires_make_no_loop(@wires, old @wires)
}

// Returns why there can't be such a wire, or none if there can.
pub fn Diagram.refusal(self, from: Int, socket: Socket) -> Refusal? {
  claim (result == :no_such_end) == not has_ends(@stages, from, socket)
  claim (result is none)
    == (has_ends(@stages, from, socket) and not flows(@wires, socket.stage, from))

  source = @stages.get(from) else return :no_such_end
  target = @stages.get(socket.stage) else return :no_such_end
  if not source.kind.has_outlet() or not target.kind.inlets().has(socket.inlet) {
    return :no_such_end
  }

  if @leading_to([from]).has(socket.stage) { :would_loop } else { none }
}

// If the socket has a wire already, that gets the new source and keeps its chain, fitting or not.
pub fn Diagram.connect(edit self, from: Int, socket: Socket) {
  claim if fails { identical(self, old self) } else { @wires.get(socket)?.from == from }
  claim succeeds
    == (has_ends(old @stages, from, socket) and not flows(old @wires, socket.stage, from))
  claim @differs_only_at(old self, socket)

  // The harm: trying another source never costs a wire its chain, or its place in the lists.
  claim if (old @wires).get(socket) is some(before) {
    @wires.get(socket)?.chain == before.chain and @wires.keys() == (old @wires).keys()
  } else {
    fails or @wires.get(socket) == Wire { from }
  }

  if @refusal(from, socket) is some(reason) { fail reason }
  @wires.get_or_insert(socket, Wire { from }).from = from
  proof flow.new_wire_makes_no_loop(old @wires, @wires, from, socket)
}

pub fn Diagram.disconnect(edit self, socket: Socket) {
  claim not @wires.has(socket) and @differs_only_at(old self, socket)

  @wires.retain((other, _) => other != socket)
  proof flow.fewer_wires_make_no_loop(@wires, old @wires)
}

pub spec fn Diagram.differs_only_in_chains(self, other: Diagram) -> Bool {
  identical(@stages, other.stages)
    and @converters == other.converters
    and @wires.keys() == other.wires.keys()
    and are_among(@wires, other.wires)
    and are_among(other.wires, @wires)
}

pub fn Diagram.set_chain(edit self, socket: Socket, chain: [Converter]) {
  require chain.all(it => is_known(it, @converters))
  claim @differs_only_in_chains(old self)
  claim every other, wire in old @wires {
    @wires.get(other)?.chain == if other == socket { chain } else { wire.chain }
  }

  from = @wires.get(socket)?.from else return
  @wires[socket] = Wire { from, chain }
  proof flow.fewer_wires_make_no_loop(@wires, old @wires)
}

// Replaces the converter of that name, in the list and in every wire, or else adds it to the list.
// If a wire holds a deleted stock converter that has the new name, that's replaced too.
pub fn Diagram.put_converter(edit self, name: Str, converter: Converter) {
  require converter.is_complete()
  require converter.name == name or @converters.all(it => it.name != converter.name)
  claim @converters.has(converter)
  claim every other in old @converters { other.name == name or @converters.has(other) }
  claim are_replaced(old @wires, @wires, [name, converter.name], converter)

  if @converters.find_where(it => it.name == name) is some(at) {
    @converters[at] = converter
  } else {
    @converters.push(converter)
  }

  prove every other: Converter {
    if is_known(other, old @converters) and other.name != name and other.name != converter.name {
      is_known(other, @converters)
    }
  }

  replace_in_chains(edit @wires, [name, converter.name], converter)
  proof flow.fewer_wires_make_no_loop(@wires, old @wires)
}

pub fn Diagram.remove_converter(edit self, name: Str) {
  claim @converters == (old @converters).filter(it => it.name != name)
  claim are_replaced(old @wires, @wires, [name], none)

  @converters.retain(it => it.name != name)
  prove every other: Converter {
    if is_known(other, old @converters) and other.name != name { is_known(other, @converters) }
  }

  replace_in_chains(edit @wires, [name], none)
  proof flow.fewer_wires_make_no_loop(@wires, old @wires)
}

// Converters of these names have been replaced, or else taken out, and all others are in place.
pub spec fn are_replaced(
  before: Map<Socket, Wire>,
  after: Map<Socket, Wire>,
  names: [Str],
  replacement: Converter?,
) -> Bool {
  every socket, wire in before {
    after.get(socket) is some(changed)
      and changed.chain
        == wire.chain.filter_map(it => if names.has(it.name) { replacement } else { some(it) })
  }
}

fn replace_in_chains(edit wires: Map<Socket, Wire>, names: [Str], replacement: Converter?) {
  claim are_replaced(old wires, wires, names, replacement)
  claim wires.keys() == (old wires).keys()
  claim every socket, wire in wires {
    (old wires).get(socket) is some(before)
      and wire.from == before.from
      and every it in wire.chain {
        it == replacement or (before.chain.has(it) and not names.has(it.name))
      }
  }

  for _, edit wire in wires {
    wire.chain =
      wire.chain.filter_map(it => if names.has(it.name) { replacement } else { some(it) })
  }
}

// Returns these stages, and every stage whose pixels reach one of them.
pub fn Diagram.leading_to(self, targets: [Int]) -> Set<Int> {
  claim every id in targets { result.has(id) }
  claim is_closed(@wires, result)
  claim every id in result {
    any target in targets { flows(@wires, id, target) }
  }

  claim every id: Int {
    every target in targets {
      if flows(@wires, id, target) { result.has(id) }
    }
  } by {
    flow.nothing_flows_in(@wires, result, id, target)
  }

  claim terminates

  prove every socket, wire in @wires {
    every target in targets {
      if flows(@wires, socket.stage, target) { flows(@wires, wire.from, target) }
    }
  } by {
    flow.flows_from_source(@wires, socket, wire, target)
  }

  var found = Set.of(targets)
  loop {
    // Nothing is found that has no path to a target.
    invariant every id in found {
      any target in targets { flows(@wires, id, target) }
    }

    decreases @stages.keys().count(id => not found.has(id))

    found.add(@feeder_outside(found) else return found)
  }
}

// Returns a stage that's wired to one of the group, and isn't in it.
fn Diagram.feeder_outside(self, group: Set<Int>) -> Int? {
  for socket, wire in @wires {
    if group.has(socket.stage) and not group.has(wire.from) { return wire.from }
  }

  none
}

// Transparency is needed on every way into a stage that reads it.
pub fn Diagram.needs_transparency(self, id: Int) -> Bool {
  claim result == @has_path_to_alpha_reader(id)

  @leading_to(@alpha_readers()).has(id)
}

pub spec fn Diagram.has_path_to_alpha_reader(self, id: Int) -> Bool {
  any reader, stage in @stages { reads_alpha(stage) and flows(@wires, id, reader) }
}

// A blend reads the opacity of both its layers, and an output with alpha hands it on.
pub fn Diagram.alpha_readers(self) -> List<Int> {
  claim every id, stage in @stages { result.has(id) == reads_alpha(stage) }

  @stages.keys().filter(id => {
    stage = @stage(id)
    stage.kind is :blend(_) or (stage.kind == :output and stage.format.has_transparency())
  })
}

// Returns the diagram without the names, places and spare converters, which affect no pixel.
pub fn Diagram.essentials(self) -> Diagram {
  claim identical(result.wires, @wires) and result.stages.keys() == @stages.keys()
  claim every id, stage in @stages {
    result.stages.get(id) is some(kept) and kept.kind == stage.kind and kept.format == stage.format
  }

  in_use = @converters.filter(it => @wires.any((_, wire) => wire.chain.has(it)))
  var bare = Diagram { ..self, converters: in_use }
  for id, stage in @stages {
    bare.replace_stage(id, Stage { ..stage, name: "", place: Point {} })
  }

  bare
}
