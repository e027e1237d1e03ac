// How the picture can come to harm even though every wire matches. No chain is proposed for these.
import ./converter { Converter, curve_advice }
import ./diagram { Diagram, Socket }
import ./highlights { clipping_wires }
import ./stage { Stage }
import ./wording { wire_name }

pub fn cautions(diagram: Diagram) -> List<Text> {
  diagram.stages.keys().flat_map(id => stage_cautions(diagram, id))
    + wire_cautions(diagram)
    + converter_cautions(diagram.converters)
}

fn stage_cautions(diagram: Diagram, id: Int) -> List<Text> {
  stage = diagram.stage(id)
  var found = List<Text>()
  for inlet in stage.kind.inlets() {
    if not diagram.wires.has(Socket(id, inlet)) {
      found.push("{stage.title()} has no wire to its {inlet.label}.")
    }
  }

  is_filtering = stage.kind is :scale(zoom) and zoom != 100
  if is_filtering and stage.format.alpha == :straight {
    found.push("{stage.title()} filters straight alpha, so clear pixels bleed in as a dark fringe.")
  }

  if (is_filtering or stage.kind is :blend(_)) and stage.format.curve != :linear {
    found.push(
      "{stage.title()} mixes {stage.format.curve.label} values instead of light, so mixtures come out dark."
    )
  }

  if stage.format.will_band() {
    found.push(
      "{stage.title()} holds linear light in {stage.format.depth.bits} bits, so shadows band."
    )
  }

  if has_solid_border(stage) and diagram.needs_transparency(id) {
    found.push("{stage.title()} is opaque, so it leaves black round what it shrinks.")
  }

  found
}

fn has_solid_border(stage: Stage) -> Bool {
  stage.kind is :scale(zoom) and zoom < 100 and not stage.format.has_transparency()
}

fn wire_cautions(diagram: Diagram) -> List<Text> {
  clipping_wires(diagram).map(socket => {
    name = wire_name(diagram, socket)
    "HDR highlights clip on {name}, where they get a format that's neither PQ nor 16F."
  })
}

fn converter_cautions(converters: [Converter]) -> List<Text> {
  doubtful = converters.filter(it => it.changes_curve_of_any_alpha())
  doubtful.map(it => "{it.name} changes the curve, but takes any alpha. {curve_advice}")
}
