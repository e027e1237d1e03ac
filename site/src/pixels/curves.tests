test "the curves pass through their published values" {
  expect to_light(:srgb, 0.5).is_near(0.21404, 0.00001)
  expect to_light(:srgb, 0.02).is_near(0.001548, 0.000001)
  expect to_light(:gamma22, 0.5).is_near(0.21764, 0.00001)
  expect from_light(:pq, 1.0).is_near(0.5807, 0.0001)
  expect from_light(:pq, 1000.0 / 203.0).is_near(0.7518, 0.0001)
}

test "decoding undoes encoding" (curve: Curve, level: u8) {
  light = F64(level) / 255.0
  expect to_light(curve, from_light(curve, light)).is_near(light, 0.0000001)
}
