import test_tabs { css, open_tab }
import ../driving { beat_the_adviser, commit, planned }
import ../rules/adviser { advise }
import ../rules/drill { Drill }
import ../rules/ledger { steady_plan }

with test_tabs

test "using the adviser's plan gives the gates and the risk that it quoted" {
  tab = open_tab("/")
  tab.click("Open 3 gates")
  commit(tab, 2)
  expect not tab.is_visible("Use its plan")
  tab.click("Ask the adviser")
  quote = tab.texts(css(".advice p"))[0]
  expect quote.ends_with("less than yours.")
  tab.click("Use its plan")

  expect planned(tab).starts_with("30")
  expect quote.starts_with("Open {tab.texts(css(".watch.current"))[0]} gates now.")
  expect quote.contains("in {tab.texts(css(".risk strong"))[0]},")
  expect tab.has_text(css(".advice p"), "Yours costs the same.")
}

test "the advice follows the forecasts, and not the plan that's being drawn" {
  set_time_limit(8m)
  tab = open_tab("/")
  tab.click("Ask the adviser")
  monday = tab.texts(css(".advice b"))
  tab.click("Open 1 gate")
  expect tab.texts(css(".advice b")) == monday
  commit(tab, 8)
  expect tab.texts(css(".advice b")) == ["Open 6 gates now."] and monday != ["Open 6 gates now."]
}

test "in every watch, the advice on the screen is that of the latest briefing" {
  set_time_limit(8m)
  tab = open_tab("/")
  tab.click("Ask the adviser")
  var drill = Drill(28)
  while not drill.is_over() {
    best = advise(drill.latest_briefing()).best
    saving = drill.latest_briefing().project(steady_plan(0)).cost.total() - best.cost.total()
    quote = tab.texts(css(".advice p"))[0]
    expect quote.starts_with(if best.gates == 0 { "Shut every gate" } else { "Open {best.gates} " })
    expect quote.contains("in {best.risk} of 20, and costs {words.dollars(best.cost.total())} on")
    expect quote.ends_with(
      if saving == 0 { "the same." } else { " {words.dollars(saving)} less than yours." }
    )
    drill.commit(steady_plan(0))
    commit(tab, 1)
  }
}

test "the adviser says so when it's beaten" {
  tab = open_tab("/")
  beat_the_adviser(tab)
  expect tab.has_text(css(".advice p"), "Yours beats it by $13k.")
}
