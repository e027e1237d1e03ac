// Each pixel's red is its column, and its green is its row.
fn grid() -> Picture { Picture.drawn_by((x, y) => Pixel(F64(x), F64(y), 0.0, 1.0)) }

test "a zoom of 100% changes nothing" { expect grid().scaled(100) == grid() }

test "zooming in samples between pixels, about the middle" {
  expect grid().scaled(200).at(0, 0) == Pixel(31.75, 17.75, 0.0, 1.0)
  expect grid().scaled(200).at(64, 36) == Pixel(63.75, 35.75, 0.0, 1.0)
}

test "zooming out leaves a clear border" {
  small = grid().scaled(50)
  expect small.at(32, 18) == Pixel(0.5, 0.5, 0.0, 1.0)
  expect small.at(31, 18) == Pixel {} and small.at(32, 17) == Pixel {}
}

test "mapping runs of pixels is the same as mapping each one" {
  stripes = Picture.drawn_by((x, _) => Pixel { red: F64(x / 3), alpha: F64(x / 2) })
  expect stripes.map(it => it.times(2.0)).pixels == stripes.pixels.map(it => it.times(2.0))
}
