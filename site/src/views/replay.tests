import test_tabs { BrowserTab, css, open_tab }
import ../driving { commit, drawn, finish, planned }

with test_tabs

fn on_show(tab: BrowserTab) -> (Text, List<Text>, List<Int>) {
  (
    planned(tab),
    tab.texts(css(".risk strong, .expected dd, .readout")),
    drawn(tab, ".chart-town .future:first-of-type"),
  )
}

test "each decision is shown with the plan, forecasts and advice of its own time" {
  set_time_limit(120s)
  tab = open_tab("/")
  commit(tab, 8)
  tab.click("Open 1 gate")
  tab.press_in("Gates from Fri 00:00", "end")
  tab.click("Ask the adviser")
  (wednesday, advice) = (on_show(tab), tab.texts(css(".advice p"))[0])
  commit(tab, 3)
  tab.press_in("Gates from Fri 00:00", "home")
  finish(tab)

  // The review opens at the worst decision.
  expect tab.texts(css(".ruling header > *")) == ["Wed 12:00: you opened 0 gates", "Held too much"]

  expect tab.texts(css(".stamp b"))[0] == "✓" and tab.texts(css(".stamp b"))[8] == "▲"
  tab.click(css("[role=tab]:nth-child(9)"))
  expect on_show(tab) == wednesday
  expect tab.texts(css(".ruling header > *")) == ["Wed 00:00: you opened 1 gate", "Held too much"]
  expect tab.texts(css(".ruling .yours dt")) == ["1 gate"]
  expect advice.starts_with("Open 6 gates") and tab.has_text(css(".ruling p"), "opened 6 gates")
  expect advice.contains("costs {tab.texts(css(".ruling .total"))[6]} on average")
  expect drawn(tab, ".chart-inflow .measured").size == 121
  expect tab.count(css(".watch[aria-readonly=true]")) == 20

  tab.click(css("[role=tab]:first-child"))
  tab.point_at(css(".charts"), tab.bounding_box(css(".charts")).width * 0.65, 60.0)
  real = drawn(tab, ".chart-inflow .measured")[78]
  expect tab.texts(css(".readout"))[0].ends_with("really {real.with_commas()}")
  expect tab.texts(css(".ruling .grade")) == ["Sound"]
  expect tab.has_text(css(".ruling p"), "yours was as good")
}

test "a trade is told in both flooding and water" {
  expect trade(Cost { flood: 900_000, water: 0 }, Cost { flood: 200_000, water: 300_000 })
    == "$700k more flood damage and $300k less lost water"
  expect trade(Cost { flood: 5, water: 480_000 }, Cost { flood: 5, water: 0 })
    == "$480k more lost water"
}
