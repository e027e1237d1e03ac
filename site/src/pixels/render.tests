import ../rules/converter { Converter }
import ../rules/findings { check_wires }
import ../rules/format { Pattern }
import ../rules/helpers {
  Sketch, add_named, client, first_wire, in_a_row, linear, screen, set_format,
}
import ../rules/mending { insert_offer }
import ../rules/stage { Kind }
import ../rules/stock { stock_chain }

// The window's glass is white at 55% here, and the second color bar is #d0b830.
fn at_glass(picture: Picture) -> Pixel { picture.at(20, 24) }

fn last_frame(diagram: Diagram, id: Int = 2) -> Frame {
  render(diagram).get(id) else panic("every stage is rendered")
}

fn glass_over_bars(window: Format, blend: Format, opacity: stage.Opacity = 100) -> Diagram {
  var diagram = in_a_row([(:buffer(:window), window), (:blend(opacity), blend)])
  bars = add_named(edit diagram, "", :buffer(:video), blend)
  diagram.connect(bars, Socket(2, :bottom))
  diagram
}

test "a blend mixes the numbers that it's given, and the reference mixes light" {
  frame = last_frame(glass_over_bars(client, client))

  // 140 + 48 * (1 - 140 / 255) is 161.6, and 0x30 is 0.02956 as light.
  expect at_glass(frame.stored).blue == 162.0 / 255.0
  expect at_glass(frame.reference).blue.is_near(0.55 + 0.45 * 0.02956, 0.00001)
}

test "a blend's opacity fades its top layer" {
  frame = last_frame(glass_over_bars(linear, linear, opacity: 20))
  expect at_glass(frame.stored).blue.is_near(0.11 + 0.89 * 0.02956, 0.0002)
  expect at_glass(frame.reference).blue.is_near(0.11 + 0.89 * 0.02956, 0.00001)
}

test "premultiplied pixels that are read as straight are multiplied twice" {
  frame = last_frame(glass_over_bars(client, Format { ..client, alpha: :straight }))

  // 140 * 140 / 255 + 48 * (1 - 140 / 255) is 98.51.
  expect at_glass(frame.stored).blue == 99.0 / 255.0
}

test "what a narrow converter rounds away doesn't come back" {
  var diagram = in_a_row([(:buffer(:video), screen), (:output, screen)])
  diagram.set_chain(first_wire, stock_chain(["Pack to 6-bit", "Pack to 8-bit"]))

  // 208 / 255 rounds to 51 / 63, which is 206.4 / 255.
  expect at_glass(last_frame(diagram).stored).red == 206.0 / 255.0
}

test "every kind of stage rounds to its own depth" {
  kind = each(Kind.scale(105), :blend(100), :output)
  diagram = in_a_row([(:buffer(:video), screen), (kind, Format { ..screen, depth: :six })])
  expect at_glass(last_frame(diagram).stored).red == 51.0 / 63.0
}

test "an opaque stage ignores the opacity that it's given, except in a blend's top layer" {
  glass = Pixel(140.0 / 255.0, 140.0 / 255.0, 140.0 / 255.0, 1.0)
  var beneath = in_a_row([(:buffer(:window), client), (:blend(0), screen)])
  beneath.connect(1, Socket(2, :bottom))
  expect at_glass(last_frame(beneath).stored) == glass
  diagram = in_a_row([(:buffer(:window), client), (each(Kind.scale(105), :output), screen)])
  expect at_glass(last_frame(diagram).stored) == glass
}

test "an opaque blend fades its top layer over the bottom one, or over black if there's none" {
  var diagram = glass_over_bars(client, screen, opacity: 50)

  // 70 + 48 * (1 - 70 / 255) is 104.8.
  expect at_glass(last_frame(diagram).stored).blue == 105.0 / 255.0
  diagram.disconnect(Socket(2, :bottom))
  stored = last_frame(diagram).stored
  expect at_glass(stored) == Pixel(70.0 / 255.0, 70.0 / 255.0, 70.0 / 255.0, 1.0)
  expect stored.at(127, 0) == Pixel { alpha: 1.0 }

  // The black isn't part of the scene, so the reference stays clear.
  expect last_frame(diagram).reference.at(127, 0).alpha == 0.0
}

// With no bottom layer, a premultiplied blend's colors are those of its top layer over black.
test "whatever is on top, an opaque blend gives a premultiplied blend's colors, made solid" (
  card: stage.Card,
  top: Format,
  blend: Format,
  opacity: stage.Opacity,
  has_bottom: Bool,
) {
  var diagram = glass_over_bars(top, Format { ..blend, alpha: :opaque }, opacity: opacity)
  diagram.replace_stage(1, Stage { ..diagram.stage(1), kind: :buffer(card) })
  if not has_bottom { diagram.disconnect(Socket(2, :bottom)) }
  solid = last_frame(diagram).stored
  with_alpha = Format { ..blend, alpha: :premultiplied }
  set_format(edit diagram, 2, with_alpha)
  expect solid == last_frame(diagram).stored.map(pixel => Pixel { ..pixel, alpha: 1.0 })
}

test "a converter that takes opaque pixels ignores the opacity that it's given" {
  var diagram =
    in_a_row([(:buffer(:window), Format { ..client, alpha: :straight }), (:blend(100), client)])
  add_alpha =
    Converter("Add alpha", 1, Pattern { alpha: :opaque }, Pattern { alpha: :premultiplied })
  diagram.put_converter(add_alpha.name, add_alpha)
  diagram.set_chain(Socket(2, :top), [add_alpha])
  expect at_glass(last_frame(diagram).stored) == Pixel(1.0, 1.0, 1.0, 1.0)
}

test "in linear 16F, any scene differs from its reference by under 1 in 255" (sketch: Sketch) {
  for _, frame in render(without_plumbing(sketch.diagram())) {
    errors =
      frame.stored.paired_with(frame.reference, (got, wanted) => got.plus(wanted.times(-1.0)))
    expect errors.pixels.all(
      it => [it.red, it.green, it.blue, it.alpha].all(error => error.abs() < 1.0 / 255.0)
    )
  }
}

test "a socket with no wire gets clear pixels" {
  var diagram = in_a_row([(:buffer(:video), screen), (:scale(200), client)])
  diagram.disconnect(first_wire)
  expect last_frame(diagram).stored == Picture.filled(Pixel {})
}

test "with its proposed chain, a window in any format blends close to the reference" {
  window = Format(
    each(format.Curve.linear, :srgb, :gamma22, :pq),
    :ten,
    each(format.Alpha.straight, :premultiplied, :opaque),
  )
  var diagram = glass_over_bars(window, linear)
  insert_offer(edit diagram, Socket(2, :top), :cheapest)

  // The cheapest way out of sRGB packs it to 8 bits for the sampler, which works but spoils.
  expect check_wires(diagram).map(it => it.state is :spoils(first) and first.reason == :fewer_bits)
    == if window.curve == :srgb { [true] } else { [] }
  frame = last_frame(diagram)
  expect at_glass(frame.stored).blue.is_near(at_glass(frame.reference).blue, 0.01)
}

test "the reference keeps digits that no buffer could, through every kind of stage" {
  coarse = Format(:srgb, :six, :premultiplied)
  diagram = in_a_row([
    (:buffer(:window), coarse),
    (:scale(105), coarse),
    (:blend(70), coarse),
    (:output, coarse),
  ])
  expect at_glass(last_frame(diagram, id: 4).reference).blue.is_near(0.55 * 0.7, 1e-12)
}

// Just one thing that a format says is part of the scene, which is whether a window is opaque.
fn without_plumbing(diagram: Diagram) -> Diagram {
  var plain = copy diagram
  for id, stage in diagram.stages {
    is_opaque = stage.kind is :buffer(_) and stage.format.alpha == :opaque
    format = if is_opaque { Format { ..linear, alpha: :opaque } } else { linear }
    plain.replace_stage(id, Stage { ..stage, format, reads_any_depth: false })
  }

  for socket, _ in diagram.wires { plain.set_chain(socket, []) }
  plain
}

test "every stage has a reference, which no curve, depth or chain affects" (sketch: Sketch) {
  diagram = sketch.diagram()
  (frames, plain) = (render(diagram), render(without_plumbing(diagram)))
  for id, _ in diagram.stages {
    expect frames.has(id) and frames.get(id)?.reference == plain.get(id)?.reference
  }
}
