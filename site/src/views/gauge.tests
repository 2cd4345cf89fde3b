test "a scale grows to fit what was measured, and the reservoir's to fit its lowest forecast" {
  expect Gauge.town.scale([60], [[9_000]]).high == 3_000
  expect Gauge.town.scale([4_100], []).high == 4_500
  expect Gauge.reservoir.scale([114_000], [[70_000]]).low == 60_000
  expect Gauge.reservoir.scale([114_000], [[59_000]]).low == 30_000
}

test "a mark is placed by its share of the scale" {
  expect Scale { low: 60_000, high: 132_000, step: 30_000 }.percent_up(114_000) == 75.0
}
