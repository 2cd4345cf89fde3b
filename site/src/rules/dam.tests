test "open gates draw the reservoir down" {
  hour = run_hour(100_000, 4, Rivers { inflow: 250, side: 70 })
  expect hour == Hour { inflow: 250, side: 70, released: 600, spilled: 0, stored: 99_650 }
  expect hour.at_town() == 670
}

test "what doesn't fit goes over the spillway, and reaches the town" {
  hour = run_hour(119_900, 2, Rivers { inflow: 1_500, side: 300 })
  expect (hour.released, hour.spilled, hour.stored) == (300, 1_100, 120_000)
  expect (hour.at_town(), hour.floodwater()) == (1_700, 500)
}

test "the gates can't release water that isn't there" {
  hour = run_hour(200, 6, Rivers { inflow: 50, side: 0 })
  expect (hour.released, hour.stored) == (250, 0)
}

test "a river that's level with its banks doesn't flood" {
  expect run_hour(50_000, 6, Rivers { inflow: 0, side: 300 }).floodwater() == 0
  expect run_hour(50_000, 6, Rivers { inflow: 0, side: 301 }).floodwater() == 1
}
