import ./cautions { cautions }
import ./findings { check_wire }
import ./format { Curve, Depth }
import ./helpers { Sketch, first_wire, hdr, in_a_row, linear, old_photo, read_any_depth, screen }
import ./mending { insert_all_chains }
import ./stock { stock_chain }

fn reason(source: (Curve, Depth), gives: (Curve, Depth), stage: (Curve, Depth)) -> Reason? {
  ends = Ends {
    source: Format(source.0, source.1, :opaque),
    stage: Format(stage.0, stage.1, :opaque),
  }

  ends.reason_against(Format(gives.0, gives.1, :opaque))
}

test "a format spoils if it has fewer bits than both ends, and not than just one" {
  expect reason((:srgb, :ten), (:srgb, :eight), (:pq, :half)) == :fewer_bits
  expect reason((:srgb, :ten), (:srgb, :eight), (:pq, :eight)) is none
  expect reason((:srgb, :six), (:srgb, :eight), (:pq, :ten)) is none
}

test "linear light spoils in whole numbers, unless an end has it in as few bits or fewer" {
  expect reason((:srgb, :six), (:linear, :ten), (:srgb, :six)) == :linear_light
  expect reason((:srgb, :six), (:linear, :half), (:srgb, :six)) is none
  expect reason((:srgb, :eight), (:linear, :eight), (:linear, :ten)) == :linear_light
  expect reason((:linear, :half), (:linear, :ten), (:srgb, :ten)) == :linear_light
  expect reason((:srgb, :eight), (:linear, :eight), (:linear, :eight)) is none
  expect reason((:linear, :eight), (:linear, :ten), (:srgb, :ten)) is none
}

test "if both reasons apply, the one that's given is the bits" {
  expect reason((:srgb, :ten), (:linear, :eight), (:srgb, :ten)) == :fewer_bits
}

test "the first converter that spoils is found, and a loss of depth may be none" {
  ends = Ends { source: hdr, stage: screen }
  expect ends.first_spoiler(stock_chain(["Pack to 8-bit", "Decode PQ", "Pack to 6-bit"]))
    == Spoiler { at: 1, gives: Format(:linear, :eight, :opaque), reason: :linear_light }
  clean = stock_chain(["Widen to 16F", "Decode PQ", "Encode sRGB", "Pack to 8-bit"])
  expect ends.first_spoiler(clean) is none and ends.first_spoiler([]) is none
}

test "a chain that ends in narrow linear light spoils, if its stage reads any depth" {
  var diagram = in_a_row([(:buffer(:night), old_photo), (:scale(200), linear)])
  read_any_depth(edit diagram, 2)
  insert_all_chains(edit diagram, :cheapest)
  expect cautions(diagram) == []
  expect check_wire(diagram, first_wire)?.state is some(:spoils(it)) and it.reason == :linear_light
}

test "a chain's narrowest linear light spoils, unless one of its ends is cautioned for as narrow" (
  sketch: Sketch,
) {
  diagram = sketch.diagram()
  said = cautions(diagram)
  for socket, wire in diagram.wires {
    var format = diagram.stage(wire.from).format, bits = 16
    for converter in wire.chain {
      format = converter.output(format)
      if format.curve == :linear { bits = min(bits, format.depth.bits) }
    }

    if bits == 16 or check_wire(diagram, socket)?.ends.first_spoiler(wire.chain) is not none {
      continue
    }

    expect [diagram.stage(wire.from), diagram.stage(socket.stage)].any(end => {
      own = end.format.depth.bits
      own <= bits and said.has("{end.title()} holds linear light in {own} bits, so shadows band.")
    })
  }
}
