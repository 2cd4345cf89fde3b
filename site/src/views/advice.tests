import test_tabs { css, open_tab }
import ../driving { beat_the_adviser, choose_storm, commit, planned, warning }
import ../rules/adviser { advise }
import ../rules/drill { Drill }
import ../rules/ledger { steady_plan }
import ../rules/samples { agnes, finn }

with test_tabs

test "using the adviser's plan gives the gates and the risk that it quoted" {
  tab = open_tab("/")
  tab.click("Open 3 gates")
  commit(tab, 2)
  expect not tab.is_visible("Use its plan")
  tab.click("Ask the adviser")
  quote = tab.texts(css(".advice p"))[0]
  expect quote.ends_with("less than yours.")
  tab.click("Use its plan")

  expect planned(tab).starts_with("30")
  expect quote.starts_with("Open {tab.texts(css(".watch.current"))[0]} gates now.")
  expect quote.contains("in {tab.texts(css(".risk strong"))[0]},")
  expect tab.has_text(css(".advice p"), "Yours costs the same.")
}

test "the advice follows the forecasts, and not the plan that's being drawn" {
  set_time_limit(8m)
  tab = open_tab("/")
  tab.click("Ask the adviser")
  monday = tab.texts(css(".advice b"))
  tab.click("Open 1 gate")
  expect tab.texts(css(".advice b")) == monday
  commit(tab, 8)
  expect tab.texts(css(".advice b")) == ["Open 6 gates now.", "Warn the town on Wed 06:00."]
  expect monday[0] != "Open 6 gates now."
}

test "in every watch, the advice on the screen is that of the latest briefing" {
  set_time_limit(8m)
  tab = open_tab("/")
  tab.click("Ask the adviser")
  var drill = Drill(agnes)
  while not drill.is_over() {
    best = advise(drill.latest_briefing()).best
    saving = drill.latest_briefing().project(steady_plan(0)).cost.total() - best.cost.total()
    quote = tab.texts(css(".advice p"))[0]
    expect quote.starts_with(
      if best.decision.gates == 0 { "Shut every gate" } else { "Open {best.decision.gates} " }
    )
    expect quote.contains("in {best.risk} of 20, and costs {words.dollars(best.cost.total())} on")
    expect quote.ends_with(
      if saving == 0 { "the same." } else { " {words.dollars(saving)} less than yours." }
    )
    drill.commit(steady_plan(0))
    commit(tab, 1)
  }
}

test "the adviser says so when it's beaten" {
  tab = open_tab("/")
  beat_the_adviser(tab)
  expect tab.has_text(css(".advice p"), "Yours beats it by $4k.")
}

test "using the adviser's plan takes its warning too, in place of hers" {
  tab = open_tab("/")
  tab.press("w")
  tab.click("Ask the adviser")
  expect tab.texts(css(".on-warning")) == ["Warn the town on Wed 18:00."]
  tab.click("Use its plan")
  expect warning(tab) == "Planned for Wed 18:00"
  expect tab.has_text(css(".advice p"), "Yours costs the same.")
}

test "the adviser says to warn now, and then knows whether she did" {
  set_time_limit(8m)
  tab = open_tab("/")
  commit(tab, 10)
  tab.click("Ask the adviser")
  expect tab.texts(css(".advice b")) == ["Open 6 gates now.", "Warn the town now."]
  (warns, later) = each((true, "The town has been warned."), (false, "It's too late to warn."))
  if warns { tab.press("w") }
  commit(tab, 2)
  expect tab.texts(css(".on-warning")) == [later]
  before = warning(tab)
  tab.click("Use its plan")
  expect warning(tab) == before and tab.has_text(css(".advice p"), "Yours costs the same.")
}

test "when the danger has passed, the adviser's plan clears her warning" {
  tab = open_tab("/")
  choose_storm(tab, finn)
  commit(tab, 15)
  tab.click("Warn on Fri 00:00")
  tab.click("Ask the adviser")
  expect tab.texts(css(".on-warning")) == ["Don't warn the town."]
  tab.click("Use its plan")
  expect warning(tab) == "Pick a watch to warn the town"
}
