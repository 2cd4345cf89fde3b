test "open gates draw the reservoir down" {
  hour = run_hour(100_000, 4, Rivers { inflow: 250, side: 70 })
  expect hour == Hour { inflow: 250, side: 70, released: 800, spilled: 0, stored: 99_450 }
  expect hour.at_town() == 870
}

test "what doesn't fit goes over the spillway, and reaches the town" {
  hour = run_hour(119_900, 2, Rivers { inflow: 1_500, side: 300 })
  expect (hour.released, hour.spilled, hour.stored) == (400, 1_000, 120_000)
  expect (hour.at_town(), hour.floodwater()) == (1_700, 300)
}

test "the gates can't release water that isn't there" {
  hour = run_hour(200, 6, Rivers { inflow: 50, side: 0 })
  expect (hour.released, hour.stored) == (250, 0)
}

test "a river that's level with its banks doesn't flood" {
  expect run_hour(50_000, 6, Rivers { inflow: 0, side: 200 }).floodwater() == 0
  expect run_hour(50_000, 6, Rivers { inflow: 0, side: 201 }).floodwater() == 1
}
