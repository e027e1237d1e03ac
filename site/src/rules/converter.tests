import ./helpers { screen, straight }
import ./stock { stock_chain }

test "an empty chain is free and changes nothing" {
  expect format_after(straight, []) == straight and total_cost([]) == 0
}

test "each converter changes only the parts that it gives" {
  chain = stock_chain(["Decode sRGB", "Premultiply"])
  expect format_after(straight, chain) == Format(:linear, :eight, :premultiplied)
  expect total_cost(chain) == 6
}

test "a chain runs from first to last" {
  expect format_after(straight, stock_chain(["Widen to 16F", "Pack to 10-bit"])).depth == :ten
}

test "opaque pixels stay opaque through a converter for straight ones" {
  expect format_after(screen, stock_chain(["sRGB sampler"])) == Format(:linear, :half, :opaque)
}

test "a misfed converter passes on what it took its input to be" {
  bright = Format(:pq, :ten, :premultiplied)
  expect format_after(bright, stock_chain(["Decode sRGB"])) == Format(:linear, :ten, :straight)
}
