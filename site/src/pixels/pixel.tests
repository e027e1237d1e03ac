import ../rules/helpers { client, screen, straight }

const faint_gray = Pixel(0.5, 0.5, 0.5, 0.25)

test "premultiplying works on the encoded color" {
  expect faint_gray.recoded(straight, client) == Pixel(0.125, 0.125, 0.125, 0.25)
}

test "opacity is divided out before the curve is changed" {
  recoded = Pixel(0.125, 0.125, 0.125, 0.25).recoded(client, light)
  expect recoded.red.is_near(0.21404 * 0.25, 0.00001) and recoded.alpha == 0.25
}

test "a clear pixel unpremultiplies to black" {
  expect Pixel(0.3, 0.0, 0.0, 0.0).recoded(client, straight) == Pixel {}
}

test "half-clear white is flattened to half the light" {
  flat = Pixel(1.0, 1.0, 1.0, 0.5).recoded(straight, screen)
  expect flat.rounded(:eight) == Pixel(188.0 / 255.0, 188.0 / 255.0, 188.0 / 255.0, 1.0)
}

test "each depth rounds to its own steps" {
  expect round(0.3, :six) == 19.0 / 63.0
  expect round(0.3, :ten) == 307.0 / 1023.0
  expect round(7.0, :eight) == 1.0
  expect round(7.0, :half) == 7.0
  expect round(0.1, :half) == 0.0999755859375
  expect round(0.0000001, :half) == 2.0 / 16_777_216.0
  expect round(0.0, :half) == 0.0
}
