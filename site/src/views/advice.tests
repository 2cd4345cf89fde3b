import test_tabs { css, open_tab }
import ../driving { commit, planned }

with test_tabs

test "using the adviser's plan gives the gates and the risk that it quoted" {
  tab = open_tab("/")
  tab.click("Open 3 gates")
  commit(tab, 2)
  expect not tab.is_visible("Use its plan")
  tab.click("Ask the adviser")
  quote = tab.texts(css(".advice p"))[0]
  expect quote.ends_with("less than yours.")
  tab.click("Use its plan")

  expect planned(tab).starts_with("30")
  expect quote.starts_with("Open {tab.texts(css(".watch.current"))[0]} gates now.")
  expect quote.contains("in {tab.texts(css(".risk strong"))[0]},")
  expect tab.has_text(css(".advice p"), "Yours costs the same.")
}

test "the advice follows the forecasts, and not the plan that's being drawn" {
  tab = open_tab("/")
  tab.click("Ask the adviser")
  monday = tab.texts(css(".advice b"))
  tab.click("Open 1 gate")
  expect tab.texts(css(".advice b")) == monday
  commit(tab, 8)
  expect tab.texts(css(".advice b")) == ["Open 6 gates now."] and monday != ["Open 6 gates now."]
}
