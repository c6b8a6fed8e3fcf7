test "the days allowed are more than the clerk needs, and never fewer than usual" {
  expect days_to_allow(7) == 11 and days_to_allow(10) == 11 and days_to_allow(15) == 16
}
