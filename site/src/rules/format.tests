const window = Format(:srgb, :eight, :straight)

test "a pattern refuses a format that differs in any part that it names" {
  expect Pattern {}.accepts(window)
  expect Pattern { curve: :srgb, depth: :eight, alpha: :straight }.accepts(window)
  expect not Pattern { curve: :gamma22 }.accepts(window)
  expect not Pattern { depth: :ten }.accepts(window)
  expect not Pattern { alpha: :premultiplied }.accepts(window)
  expect not Pattern { alpha: :opaque }.accepts(window)
}

test "opaque pixels suit every alpha convention" (alpha: Alpha) {
  expect Pattern { alpha }.accepts(Format(:srgb, :eight, :opaque))
}

test "a label has just the parts that are named" {
  expect window.label() == "sRGB 8-bit straight"
  expect Pattern { curve: :pq, alpha: :opaque }.label() == "PQ opaque"
  expect Pattern {}.label() == "anything"
}
