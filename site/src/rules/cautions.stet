// What can spoil the picture even though every wire matches. No chain is proposed for these.
import ./converter { format_after }
import ./diagram { Diagram, Socket, Wire }
import ./format { Format }
import ./stage { Stage }
import ./wording { wire_name }

pub fn cautions(diagram: Diagram) -> List<Text> {
  var found = List<Text>()
  for id, stage in diagram.stages {
    for inlet in stage.kind.inlets() {
      if not diagram.wires.has(Socket(id, inlet)) {
        found.push("{stage.title()} has no wire to its {inlet.label}.")
      }
    }

    found += stage_cautions(stage)
    if has_solid_border(stage) and diagram.needs_transparency(id) {
      found.push("{stage.title()} is opaque, so it leaves black round what it shrinks.")
    }
  }

  for socket, wire in diagram.wires {
    if narrowest_linear(diagram, socket, wire) is some(format) {
      found.push(banding("The chain on {wire_name(diagram, socket)}", format))
    }
  }

  found
}

fn stage_cautions(stage: Stage) -> List<Text> {
  var found = List<Text>()
  is_filtering = stage.kind is :scale(zoom) and zoom != 100
  if is_filtering and stage.format.alpha == :straight {
    found.push("{stage.title()} filters straight alpha, so clear pixels bleed in as a dark fringe.")
  }

  if (is_filtering or stage.kind is :blend(_)) and stage.format.curve != :linear {
    found.push(
      "{stage.title()} mixes {stage.format.curve.label} values instead of light, so mixtures come out dark."
    )
  }

  if stage.format.will_band() { found.push(banding(stage.title(), stage.format)) }
  found
}

fn has_solid_border(stage: Stage) -> Bool {
  stage.kind is :scale(zoom) and zoom < 100 and not stage.format.has_transparency()
}

fn banding(holder: Str, format: Format) -> Text {
  "{holder} holds linear light in {format.depth.bits} bits, so shadows band."
}

// If the chain ends in its stage's own curve and depth, that's the stage's to answer for.
fn narrowest_linear(diagram: Diagram, socket: Socket, wire: Wire) -> Format? {
  (start, own) = (diagram.stage(wire.from).format, diagram.stage(socket.stage).format)
  var outputs = List.filled_by(wire.chain.size, i => format_after(start, wire.chain[..i + 1]))
  if outputs.last() is some(end) and end.curve == own.curve and end.depth == own.depth {
    _ = outputs.pop()
  }

  outputs.filter(format => format.will_band()).min_by(format => format.depth.bits)
}
