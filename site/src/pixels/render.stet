// Runs the test pictures through a diagram twice: once as it's wired, and once without error.
import ../rules/diagram { Diagram, Socket }
import ../rules/format { Format }
import ../rules/stage { Stage }
import ./cards { draw_card }
import ./picture { Picture }
import ./pixel { Pixel, light }
import ./reference { is_backed, is_reference, light_into }

// What one stage puts out. `stored` is in the stage's format. `reference` is light, and has never
// been rounded or misread.
pub data Frame { stored: Picture, reference: Picture }

pub fn render(diagram: Diagram) -> Map<Int, Frame> {
  claim every id, frame in result { is_reference(frame.reference, diagram, result, id) }

  var frames = Map<Int, Frame>()
  while next_ready(diagram, frames) is some(id) { frames[id] = render_stage(diagram, frames, id) }

  frames
}

fn next_ready(diagram: Diagram, frames: Map<Int, Frame>) -> Int? {
  diagram.stages.keys().first_where(id => {
    not frames.has(id)
      and diagram.wires.all((socket, wire) => socket.stage != id or frames.has(wire.from))
  })
}

fn render_stage(diagram: Diagram, frames: Map<Int, Frame>, id: Int) -> Frame {
  claim is_reference(result.reference, diagram, frames, id)

  stage = diagram.stage(id)
  exact = match stage.kind {
    :buffer(card) => fill_buffer(draw_card(card), stage.format)
    :scale(zoom) => {
      input = arriving(diagram, frames, Socket(id, :main))
      Frame { stored: input.stored.scaled(zoom), reference: input.reference.scaled(zoom) }
    }
    :blend(opacity) => {
      top = arriving(diagram, frames, Socket(id, :top))
      bottom = arriving(diagram, frames, Socket(id, :bottom))
      blend(top, bottom, F64(opacity) / 100.0, stage)
    }
    :output => arriving(diagram, frames, Socket(id, :main))
  }

  Frame {
    stored: exact.stored.map(pixel => written(pixel, stage.format)),
    reference: exact.reference,
  }
}

// An opaque buffer has nowhere to keep an opacity.
fn written(pixel: Pixel, format: Format) -> Pixel {
  rounded = pixel.rounded(format.depth)
  if format.has_transparency() { rounded } else { Pixel { ..rounded, alpha: 1.0 } }
}

// Returns the numbers that reach a socket. Its stage takes them to be what it expects there, which
// is how a mismatch comes to show. A socket with no wire gets clear pixels.
fn arriving(diagram: Diagram, frames: Map<Int, Frame>, socket: Socket) -> Frame {
  claim light_into(diagram, frames, socket.stage, socket.inlet) is some(it)
    and identical(result.reference, it)

  wire = diagram.wires.get(socket)
    else return Frame { stored: Picture.filled(Pixel {}), reference: Picture.filled(Pixel {}) }

  var frame = frames.get(wire.from) else panic("a stage is rendered after those that feed it")
  var format = diagram.stage(wire.from).format
  for converter in wire.chain {
    assumed = converter.takes.reading_of(format)
    format = converter.output(format)
    frame.stored = frame.stored.map(pixel => written(pixel.recoded(assumed, format), format))
  }

  frame
}

// An app whose buffer is opaque never drew any transparency, so the reference has none either.
fn fill_buffer(card: Picture, format: Format) -> Frame {
  claim is_backed(result.reference, card, format.alpha == :opaque)

  backing = Pixel { alpha: if format.has_transparency() { 0.0 } else { 1.0 } }
  reference = card.map(pixel => pixel.over(backing))
  Frame { stored: reference.map(pixel => pixel.recoded(light, format)), reference }
}

fn blend(top: Frame, bottom: Frame, opacity: F64, stage: Stage) -> Frame {
  working = Format { ..stage.format, alpha: :premultiplied }
  (top_format, bottom_format) = (stage.format_read_at(:top), stage.format_read_at(:bottom))
  stored = top.stored.paired_with(bottom.stored, (above, below) => {
    faded = as_layer(above, top_format).times(opacity)
    faded.over(as_layer(below, bottom_format)).recoded(working, stage.format)
  })

  reference =
    top.reference.paired_with(bottom.reference, (above, below) => above.times(opacity).over(below))
  Frame { stored, reference }
}

// Returns the premultiplied pixel that a blend reading this format takes the numbers for.
fn as_layer(pixel: Pixel, format: Format) -> Pixel {
  pixel.recoded(format, Format { ..format, alpha: :premultiplied })
}
