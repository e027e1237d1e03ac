import ./examples { Example }

test "a pipeline that mixes premultiplied linear light has no cautions" {
  expect cautions(Example.fringes.diagram()) == []
}

test "stages that mix the wrong numbers are named" {
  expect cautions(Example.matching.diagram()) == [
    "Icon zoom filters straight alpha, so clear pixels bleed in as a dark fringe.",
    "Icon zoom mixes sRGB values instead of light, so mixtures come out dark.",
    "Desktop mixes sRGB values instead of light, so mixtures come out dark.",
  ]
}

test "too few bits for linear light are found in a stage and inside a chain" {
  expect cautions(Example.bottleneck.diagram()) == [
    "Old scaler holds linear light in 8 bits, so shadows band.",
    "The chain on Old scaler → Monitor holds linear light in 10 bits, so shadows band.",
  ]
}

test "an empty socket is named" {
  var diagram = Example.fringes.diagram()
  diagram.disconnect(Socket(5, :bottom))
  expect cautions(diagram) == ["Desktop has no wire to its bottom layer."]
}

test "an opaque stage that shrinks a layer is named" {
  var diagram = Example.video.diagram()
  expect cautions(diagram) == []
  diagram.replace_stage(3, Stage { ..diagram.stage(3), format: Format(:linear, :half, :opaque) })
  expect cautions(diagram) == ["Shrink is opaque, so it leaves black round what it shrinks."]
}
