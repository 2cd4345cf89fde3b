import test_tabs { css, open_tab }
import ../driving { commit }

test "the picture follows the gates, the rain and the flood" with test_tabs {
  tab = open_tab("/")
  tab.click("Open 2 gates")
  expect tab.count(css(".jet.open")) == 2 and tab.count(css(".rain, .spill")) == 0
  expect tab.name_of(css(".valley")) == "The reservoir is 95% full. The town is dry."
  commit(tab, 13)
  expect tab.name_of(css(".valley")) == "The reservoir is 100% full. The town is flooding."
  expect tab.count(css(".spill")) == 1 and tab.count(css(".rain")) > 0
  commit(tab, 6)
  expect tab.name_of(css(".valley")) == "The reservoir is 100% full. The town has been flooded."
}

test "the picture shows a warning once it's given, and from then on" with test_tabs {
  tab = open_tab("/")
  commit(tab, 1)
  tab.press("w")
  expect tab.count(css(".siren")) == 0
  commit(tab, 2)
  expect tab.texts(css(".siren")) == ["Warned Mon 06:00"]
  expect tab.name_of(css(".valley")).ends_with("The town is dry. It was warned on Mon 06:00.")
}

test "the river is drawn above its banks just when it floods" (flow: u16) {
  expect (river_level(flow) < bank) == (flow > 1_400)
}
