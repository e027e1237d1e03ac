import ./helpers { screen, straight }

test "a pattern refuses a format that differs in any part that it names" {
  expect Pattern {}.accepts(straight)
  expect Pattern { curve: :srgb, depth: :eight, alpha: :straight }.accepts(straight)
  expect not Pattern { curve: :gamma22 }.accepts(straight)
  expect not Pattern { depth: :ten }.accepts(straight)
  expect not Pattern { alpha: :premultiplied }.accepts(straight)
  expect not Pattern { alpha: :opaque }.accepts(straight)
}

test "opaque pixels suit every alpha convention" (alpha: Alpha) {
  expect Pattern { alpha }.accepts(screen)
}

test "a label has just the parts that are named" {
  expect straight.label() == "sRGB 8-bit straight"
  expect Pattern { curve: :pq, alpha: :opaque }.label() == "PQ opaque"
  expect Pattern {}.label() == "anything"
}
