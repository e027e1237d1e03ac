// What the full-precision reference is, for the claims to judge the renderer by. No curve, depth or
// chain is named here, and nothing is rounded.
import ../rules/diagram { Diagram, Socket }
import ../rules/stage { Inlet }
import ./cards { draw_card }
import ./picture { Picture }
import ./pixel { Pixel }
import ./render { Frame }

// The picture is this stage's reference, given the references of the stages that feed it.
pub spec fn is_reference(
  picture: Picture,
  diagram: Diagram,
  frames: Map<Int, Frame>,
  id: Int,
) -> Bool {
  stage = diagram.stages.get(id) else return false
  match stage.kind {
    :buffer(card) => is_backed(picture, draw_card(card), stage.format.alpha == :opaque)
    :scale(zoom) => light_into(diagram, frames, id, :main) is some(input)
      and identical(picture, input.scaled(zoom))
    :blend(opacity) => light_into(diagram, frames, id, :top) is some(top)
      and light_into(diagram, frames, id, :bottom) is some(bottom)
      and every i, pixel in picture.pixels {
        identical(pixel, top.pixels[i].times(F64(opacity) / 100.0).over(bottom.pixels[i]))
      }
    :output => light_into(diagram, frames, id, :main) is some(input) and identical(picture, input)
  }
}

// This is none until the wire's source has been rendered.
pub spec fn light_into(
  diagram: Diagram,
  frames: Map<Int, Frame>,
  id: Int,
  inlet: Inlet,
) -> Picture? {
  wire = diagram.wires.get(Socket(id, inlet)) else return Picture.filled(Pixel {})
  frames.get(wire.from)?.reference
}

// An opaque buffer holds its card over black. `drawn` only has to equal the card's pixel, since a
// run of pixels is converted once, and 0 equals -0.
pub spec fn is_backed(picture: Picture, card: Picture, is_opaque: Bool) -> Bool {
  backing = Pixel { alpha: if is_opaque { 1.0 } else { 0.0 } }
  every i, pixel in picture.pixels {
    any drawn in card.pixels {
      (identical(drawn, card.pixels[i]) or drawn == card.pixels[i])
        and identical(pixel, drawn.over(backing))
    }
  }
}
