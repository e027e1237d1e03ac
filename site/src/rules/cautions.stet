// How the picture can come to harm even though every wire matches. No chain is proposed for these.
import ./diagram { Diagram, Socket }
import ./highlights { clipping_wires }
import ./stage { Stage }
import ./wording { curve_advice, wire_name }

pub fn cautions(diagram: Diagram) -> List<Text> {
  var found = List<Text>()
  for id, stage in diagram.stages {
    for inlet in stage.kind.inlets() {
      if not diagram.wires.has(Socket(id, inlet)) {
        found.push("{stage.title()} has no wire to its {inlet.label}.")
      }
    }

    found += stage_cautions(stage)
    if has_solid_border(stage) and diagram.needs_transparency(id) {
      found.push("{stage.title()} is opaque, so it leaves black round what it shrinks.")
    }
  }

  for socket in clipping_wires(diagram) {
    name = wire_name(diagram, socket)
    found.push("HDR highlights clip on {name}, where they get a format that's neither PQ nor 16F.")
  }

  for converter in diagram.converters {
    if converter.changes_curve_of_any_alpha() {
      found.push("{converter.name} changes the curve, but takes any alpha. {curve_advice}")
    }
  }

  found
}

fn stage_cautions(stage: Stage) -> List<Text> {
  var found = List<Text>()
  is_filtering = stage.kind is :scale(zoom) and zoom != 100
  if is_filtering and stage.format.alpha == :straight {
    found.push("{stage.title()} filters straight alpha, so clear pixels bleed in as a dark fringe.")
  }

  if (is_filtering or stage.kind is :blend(_)) and stage.format.curve != :linear {
    found.push(
      "{stage.title()} mixes {stage.format.curve.label} values instead of light, so mixtures come out dark."
    )
  }

  if stage.format.will_band() {
    found.push(
      "{stage.title()} holds linear light in {stage.format.depth.bits} bits, so shadows band."
    )
  }

  found
}

fn has_solid_border(stage: Stage) -> Bool {
  stage.kind is :scale(zoom) and zoom < 100 and not stage.format.has_transparency()
}
