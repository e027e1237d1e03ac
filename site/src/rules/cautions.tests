import ./converter { Converter }
import ./examples { Example }
import ./findings { check_wire }
import ./format { Format }
import ./helpers {
  Sketch, all_patterns, could_hide_fringes, first_wire, hdr, in_a_row, linear, old_photo,
  read_any_depth, screen, set_format, window_on_hdr_desktop,
}
import ./mending { insert_all_chains }
import ./stage { Inlet }
import ./stock { stock_chain }
import ./wording { wire_name }

test "a pipeline that mixes premultiplied linear light has no cautions" {
  expect cautions(Example.fringes.diagram()) == []
}

test "stages that mix the wrong numbers are named" {
  expect cautions(Example.matching.diagram()) == [
    "Icon zoom filters straight alpha, so clear pixels bleed in as a dark fringe.",
    "Icon zoom mixes sRGB values instead of light, so mixtures come out dark.",
    "Desktop mixes sRGB values instead of light, so mixtures come out dark.",
  ]
}

test "too few bits for linear light are found in a stage, and its chains aren't blamed" {
  expect cautions(Example.bottleneck.diagram())
    == ["Old scaler holds linear light in 8 bits, so shadows band."]
}

test "an empty socket is named" {
  var diagram = Example.fringes.diagram()
  diagram.disconnect(Socket(5, :bottom))
  expect cautions(diagram) == ["Desktop has no wire to its bottom layer."]
}

test "an opaque stage that shrinks a layer is named" {
  var diagram = Example.video.diagram()
  clipped = "HDR highlights clip on Desktop → Laptop panel, where they get a format that's neither PQ nor 16F."
  expect cautions(diagram) == [clipped]
  set_format(edit diagram, 3, Format(:linear, :half, :opaque))
  expect cautions(diagram)
    == ["Shrink is opaque, so it leaves black round what it shrinks.", clipped]
}

test "an opaque stage that shrinks a picture is named before an output with alpha, and no other" {
  (output, said) = each((linear, 1), (Format { ..linear, alpha: :opaque }, 0))
  solid = Format(:linear, :half, :opaque)
  diagram = in_a_row([(:buffer(:video), solid), (:scale(50), solid), (:output, output)])
  expect cautions(diagram)
    == List.filled(said, "Scale is opaque, so it leaves black round what it shrinks.")
}

test "a chain that ends in narrow linear light spoils, if its stage reads any depth" {
  var diagram = in_a_row([(:buffer(:night), old_photo), (:scale(200), linear)])
  read_any_depth(edit diagram, 2)
  insert_all_chains(edit diagram)
  expect cautions(diagram) == []
  expect check_wire(diagram, first_wire)?.spoiler?.reason == :linear_light
}

test "a chain's narrowest linear light spoils, unless one of its ends is cautioned for as narrow" (
  sketch: Sketch,
) {
  diagram = sketch.diagram()
  said = cautions(diagram)
  for socket, wire in diagram.wires {
    var format = diagram.stage(wire.from).format, bits = 16
    for converter in wire.chain {
      format = converter.output(format)
      if format.curve == :linear { bits = min(bits, format.depth.bits) }
    }

    if bits == 16 or check_wire(diagram, socket)?.spoiler is not none { continue }
    expect [diagram.stage(wire.from), diagram.stage(socket.stage)].any(end => {
      own = end.format.depth.bits
      own <= bits and said.has("{end.title()} holds linear light in {own} bits, so shadows band.")
    })
  }
}

test "every converter that could hide fringes is named once, and no other" {
  for takes in all_patterns() {
    for gives in all_patterns() {
      converter = Converter("Mine", 1, takes, gives)
      if not converter.is_complete() { continue }
      said = cautions(Diagram(converters: [converter]))
      expect said.map(it => it.starts_with("Mine "))
        == List.filled(if could_hide_fringes(converter) { 1 } else { 0 }, true)
    }
  }
}

// A slow model. It follows HDR pixels out of a stage along every path, to where they clip.
fn clips_after(diagram: Diagram, id: Int) -> List<Socket> {
  var found = List<Socket>()
  for socket, wire in diagram.wires {
    if wire.from != id { continue }
    var format = diagram.stage(id).format
    var given: List<Format> = [diagram.stage(socket.stage).format]
    for converter in wire.chain {
      format = converter.output(format)
      given.push(format)
    }

    is_kept = given.all(it => it.curve == :pq or it.depth == :half)
    found += if is_kept { clips_after(diagram, socket.stage) } else { [socket] }
  }

  found
}

test "each wire on which HDR pixels clip is named once, and no other" (sketch: Sketch, picks: u8) {
  var diagram = sketch.diagram()

  // Few drawn diagrams would carry HDR far, so most stages are given PQ and a shorter chain.
  for id, stage in copy diagram.stages {
    if (picks >> id) % 2 == 1 { continue }
    diagram.replace_stage(id, Stage { ..stage, format: Format { ..stage.format, curve: :pq } })
    for socket, wire in copy diagram.wires {
      if socket.stage == id { diagram.set_chain(socket, wire.chain[..wire.chain.size / 4]) }
    }
  }

  var clipping = List<Socket>()
  for id, stage in diagram.stages {
    if stage.kind is :buffer(_) and stage.format.curve == :pq {
      clipping += clips_after(diagram, id)
    }
  }

  names = diagram.wires.keys().filter(it => clipping.has(it)).map(it => wire_name(diagram, it))
  said = cautions(diagram).filter_map(it => it.strip_prefix("HDR highlights clip on "))
  expect said.map(it => copy it.cut_text(", where").0) == names
}

test "a blend is HDR by either layer, even if the other has clipped" {
  inlet = each(Inlet.top, Inlet.bottom)
  var diagram = window_on_hdr_desktop()
  for id in [1, 2] { set_format(edit diagram, id, hdr) }
  set_format(edit diagram, 4, screen)
  diagram.set_chain(Socket(3, inlet), stock_chain(["Decode PQ", "Widen to 16F"]))
  expect clipping_wires(diagram) == [Socket(3, inlet), Socket(4, :main)]
}

test "only a PQ buffer starts HDR, and not one in 16F, or a later PQ stage" {
  expect clipping_wires(in_a_row([
    (:buffer(:video), linear),
    (:scale(100), hdr),
    (:output, screen),
  ])) == []
}
