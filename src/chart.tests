type Turn = Size where it < part_count

test "every part has room on the chart, at every zoom" (seed: u64, turns: [Turn; 5]) {
  set_time_limit(120s)
  var chart = of_country(seed)
  for turn in turns {
    chart = chart.zoom(turn, seed +% u64(turn))
    expect chart.centers.size == part_count and chart.centers.map(point => point.y).is_sorted()
    for part in 0..part_count {
      expect indexes_of(chart.cells, part).size > side * side / 50
      expect chart.at(chart.centers[part]) == :part(u8(part))
    }
  }
}

test "a country is an island, and a province has land beyond it" {
  chart = of_country(each(1, 2, 3))
  expect chart.at(vec2(0.0, 0.0)) is :sea and chart.at(vec2(0.5, 0.5)) is :part(_)
  expect chart.at(vec2(-0.1, 0.5)) is :sea and not chart.cells.has(:beyond)
  expect chart.zoom(3, 0).cells.has(:beyond)
}

test "a distant scrap of a part doesn't keep the part small" {
  cells = List.filled_by(side * side, index => {
    is_land = (index % side < 10 and index / side < 10) or index == side * side - 1
    if is_land { Cell.part(0) } else { Cell.sea }
  })

  chart = Chart { cells, centers: [] }.zoom(0, 1)
  for part in 0..part_count { expect indexes_of(chart.cells, part).size > side * side / 10 }
}
