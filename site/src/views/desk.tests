import test_tabs { css, open_tab, wait }
import ../driving { commit, drawn, planned }

with test_tabs

test "a commit releases what the buttons say, and the account adds up" {
  tab = open_tab("/")
  tab.click("Open 4 gates")
  expect tab.is_visible("800 ML/h") and tab.is_visible("Gates open until Mon 06:00")
  commit(tab, 2)
  expect planned(tab) == "40000000000000000000"
  expect tab.attribute("Open 0 gates", "aria-pressed") == "true"
  expect tab.texts(css(".account b")) == ["114,000", "1,200", "4,800", "0", "110,400"]
}

test "the account adds up while the dam spills" {
  tab = open_tab("/")
  tab.click("Open 1 gate")
  commit(tab, 14)
  inflow = drawn(tab, ".chart-inflow .measured")[1..].sum()
  expect tab.texts(css(".account b"))
    == ["114,000", inflow.with_commas(), "1,200", (inflow - 7_200).with_commas(), "120,000"]
}

test "the button and W set and clear this watch's warning, until it's given" {
  tab = open_tab("/")
  tab.click("Warn the town now")
  expect tab.attribute("Warn the town now", "aria-pressed") == "true"
  tab.press("w")
  expect tab.attribute("Warn the town now", "aria-pressed") == "false"
  commit(tab, 1)
  tab.press("w")
  tab.click("Let it run")
  wait(1600ms)
  tab.click("Pause")
  tab.press("w")
  commit(tab, 1)
  expect tab.is_disabled("The town has been warned")
  expect tab.texts(css(".siren")) == ["Warned Mon 06:00"]
}
