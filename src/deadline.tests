test "the days allowed are more than the clerk needs, and never fewer than usual" {
  expect [7, 10, 15].map(days => days_to_allow(:plain, Size(days))) == [11, 11, 16]
  expect [12, 23, 24, 30].map(days => days_to_allow(:postbag, Size(days))) == [24, 24, 25, 31]
}

test "chosen days are given exactly, unless the clerk needs more" {
  mode = each(Mode.all)
  choices: List<ChosenDays> = [7, 15, 16, 17, 99]
  expect choices.map(days => days_to_allow(mode, 16, days)) == [16, 16, 16, 17, 99]
}
