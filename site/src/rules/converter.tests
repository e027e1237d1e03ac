import ./stock { stock_chain }

const window = Format(:srgb, :eight, :straight)

test "an empty chain is free and changes nothing" {
  expect format_after(window, []) == window and total_cost([]) == 0
}

test "each converter changes only the parts that it gives" {
  chain = stock_chain(["Decode sRGB", "Premultiply"])
  expect format_after(window, chain) == Format(:linear, :eight, :premultiplied)
  expect total_cost(chain) == 6
}

test "a chain runs from first to last" {
  expect format_after(window, stock_chain(["Widen to 16F", "Pack to 10-bit"])).depth == :ten
}

test "opaque pixels stay opaque through a converter for straight ones" {
  wallpaper = Format(:srgb, :eight, :opaque)
  expect format_after(wallpaper, stock_chain(["sRGB sampler"])) == Format(:linear, :half, :opaque)
}

test "a misfed converter passes on what it took its input to be" {
  hdr = Format(:pq, :ten, :premultiplied)
  expect format_after(hdr, stock_chain(["Decode sRGB"])) == Format(:linear, :ten, :straight)
}
