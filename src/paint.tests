test "a larger total is brighter, and none looks different from a few" {
  expect shade(10, 10, hue(0)) == hue(0) and shade(5, 10, hue(0)).red < hue(0).red
  expect shade(1, 1_000_000, hue(0)) != shade(0, 1_000_000, hue(0))
}
