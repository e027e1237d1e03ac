import ./examples { Example }
import ./format { Format }
import ./helpers { all_patterns, could_hide_fringes, in_a_row, linear, set_format }

test "a pipeline that mixes premultiplied linear light has no cautions" {
  expect cautions(Example.fringes.diagram()) == []
}

test "stages that mix the wrong numbers are named" {
  expect cautions(Example.matching.diagram()) == [
    "Icon zoom filters straight alpha, so clear pixels bleed in as a dark fringe.",
    "Icon zoom mixes sRGB values instead of light, so mixtures come out dark.",
    "Desktop mixes sRGB values instead of light, so mixtures come out dark.",
  ]
}

test "too few bits for linear light are found in a stage, and its chains aren't blamed" {
  expect cautions(Example.bottleneck.diagram())
    == ["Old scaler holds linear light in 8 bits, so shadows band."]
}

test "an empty socket is named" {
  var diagram = Example.fringes.diagram()
  diagram.disconnect(Socket(5, :bottom))
  expect cautions(diagram) == ["Desktop has no wire to its bottom layer."]
}

test "an opaque stage that shrinks a layer is named" {
  var diagram = Example.video.diagram()
  clipped = "HDR highlights clip on Desktop → Laptop panel, where they get a format that's neither PQ nor 16F."
  expect cautions(diagram) == [clipped]
  set_format(edit diagram, 3, Format(:linear, :half, :opaque))
  expect cautions(diagram)
    == ["Shrink is opaque, so it leaves black round what it shrinks.", clipped]
}

test "an opaque stage that shrinks a picture is named before an output with alpha, and no other" {
  (output, said) = each((linear, 1), (Format { ..linear, alpha: :opaque }, 0))
  solid = Format(:linear, :half, :opaque)
  diagram = in_a_row([(:buffer(:video), solid), (:scale(50), solid), (:output, output)])
  expect cautions(diagram)
    == List.filled(said, "Scale is opaque, so it leaves black round what it shrinks.")
}

test "every converter that could hide fringes is named once, and no other" {
  for takes in all_patterns() {
    for gives in all_patterns() {
      converter = Converter("Mine", 1, takes, gives)
      if not converter.is_complete() { continue }
      said = cautions(Diagram(converters: [converter]))
      expect said.map(it => it.starts_with("Mine "))
        == List.filled(if could_hide_fringes(converter) { 1 } else { 0 }, true)
    }
  }
}
