// Finds the converters that band a picture for no need, on a wire whose ends are both finer.
import ./converter { Converter }
import ./diagram { Diagram, Socket }
import ./format { Format }
import ./meaning { carried, spoilage }

// The formats that a wire's source and its stage declare, whatever other depths the stage reads.
pub data Ends { source: Format, stage: Format }

pub type Reason = fewer_bits | linear_light

// `at` is a position in the chain, and `gives` is what the converter there puts out.
pub data Spoiler { at: Int, gives: Format, reason: Reason }

// The claims judge `ends_of` by this, so keep them apart.
pub spec fn declared_ends(diagram: Diagram, socket: Socket) -> Ends? {
  source = try diagram.stages.get(try diagram.wires.get(socket)?.from)
  Ends { source: source.format, stage: try diagram.stages.get(socket.stage)?.format }
}

pub fn ends_of(diagram: Diagram, socket: Socket) -> Ends {
  require diagram.wires.has(socket)
  claim result == declared_ends(diagram, socket)

  wire = diagram.wires.get(socket) else panic("the wire exists")
  Ends { source: diagram.stage(wire.from).format, stage: diagram.stage(socket.stage).format }
}

// Returns why a converter that gives this format spoils the picture, or none if it doesn't.
pub fn Ends.reason_against(self, format: Format) -> Reason? {
  claim result == spoilage(format, self)

  bits = format.depth.bits
  if bits < min(@source.depth.bits, @stage.depth.bits) { return :fewer_bits }
  is_excused = [@source, @stage].any(end => end.will_band() and end.depth.bits <= bits)
  if format.will_band() and not is_excused { :linear_light } else { none }
}

pub spec fn Ends.are_unspoiled_by(self, chain: [Converter]) -> Bool {
  every i in 0..chain.size { spoilage(carried(@source, chain[..i + 1]), self) is none }
}

// Returns the first converter of a chain that spoils.
pub fn Ends.first_spoiler(self, chain: [Converter]) -> Spoiler? {
  claim (result is none) == @are_unspoiled_by(chain)
  claim if result is some(it) {
    0 <= it.at < chain.size
      and @are_unspoiled_by(chain[..it.at])
      and it.gives == carried(@source, chain[..it.at + 1])
      and it.reason == spoilage(it.gives, self)
  }

  var format = @source
  for at, converter in chain {
    invariant format == carried(@source, chain[..at]) and @are_unspoiled_by(chain[..at])

    format = converter.output(format)
    if @reason_against(format) is some(reason) { return Spoiler { at, gives: format, reason } }
  }

  none
}
