import test_tabs { BrowserTab, css, open_tab }
import ../driving {
  choose_number, choose_storm, commit, finish, logged, percent, tab_until, tooltip,
}
import ../rules/ledger { steady_plan }
import ../rules/samples { agnes, as_advised, bram, burst, edda, finn, kept_to, warning_at }
import ../rules/schedule { Watch }

with test_tabs

fn blames_the_side_river(tab: BrowserTab) -> Bool { tab.has_text(css("body"), "side river alone") }

test "leaving the gates shut is billed for all that goes over the banks" {
  set_time_limit(8m)
  var stored = 114_000, over = 0
  for hour in kept_to(agnes, steady_plan(0)).ledger.hours {
    over += max(max(stored + hour.inflow - 120_000, 0) + hour.side - 1_400, 0)
    stored = min(stored + hour.inflow, 120_000)
  }

  tab = open_tab("/")
  finish(tab)
  expect tab.texts(css(".verdict h2")) == ["Costly calls, and it showed"]
  expect tab.is_visible(
    "{over.with_commas()} ML flooded the town, and no summer water was given away."
  )
  expect not blames_the_side_river(tab)
  bill = words.dollars(1_000_000 + 400 * over)
  expect tab.texts(css(".summary .total")) == [bill, "$120k", bill, "$0"]
  expect tab_until(
    tab,
    () => tooltip(tab) == "{bill} of flooding, $0 of summer water and $0 of false alarms",
  )
}

test "a needless release at the end is billed as summer water" {
  set_time_limit(8m)
  tab = open_tab("/")
  tab.click("Ask the adviser")
  for watch in 0..20 {
    tab.click(if watch < 18 { "Use its plan" } else { "Open 6 gates" })
    commit(tab, 1)
  }

  finish(tab)
  lost = 114_000 - (tab.texts(css(".account b"))[4].replace(",", "").to_int() else 0)
  expect tab.is_visible(
    "The town stayed dry, and {lost.with_commas()} ML of summer water was given away."
  )

  // The adviser's warning on Wed 12:00 was a false alarm.
  expect tab.texts(css(".summary .total"))[0] == words.dollars(200 * lost + 60 * 2_000)
  expect tab.has_text(css(".summary .yours .track"), "$0 of flooding")
  untouched = kept_to(agnes, steady_plan(0)).ledger.hours.sum(hour => hour.floodwater())
  expect tab.texts(css(".summary .total"))[2] == words.dollars(1_000_000 + 400 * untouched)

  // The first of the two releases only took the water above the summer's needs.
  expect tab.has_text(
    css(".verdict"),
    "19 of your 20 decisions held up. The rest added {words.dollars(200 * lost)} ",
  )
}

test "in a storm that fizzles, the adviser loses water that hindsight keeps" {
  set_time_limit(8m)
  advised = as_advised(bram)
  tab = open_tab("/")
  choose_storm(tab, bram)
  finish(tab)
  totals = tab.texts(css(".summary .total"))
  expect totals[1] == words.dollars(200 * (114_000 - advised.ledger.stored))
  expect totals[1] != "$0" and totals[3] == "$0"
  expect percent(tab, ".summary .yours .flood") == 100
    and percent(tab, ".summary .yours .summer") == 0
}

test "only the review says that the side river would have flooded the town anyway" {
  set_time_limit(8m)
  tab = open_tab("/")
  choose_number(tab, edda)
  for _ in 0..20 {
    expect not blames_the_side_river(tab)
    commit(tab, 1)
  }

  finish(tab)
  expect blames_the_side_river(tab)
  expect tab.texts(css(".verdict > *"))[..4] == [
    "Costly calls, and it showed",
    "78,097 ML flooded the town, and no summer water was given away.",
    "The town flooded with no warning.",
    "The side river alone put 2,026 ML over the banks, so no gate plan could have kept the town dry.",
  ]
}

test "one megaliter from the side river is told of, and a peak at the banks isn't" {
  set_time_limit(8m)
  (number, is_told) = each((5_328, false), (2_374, true))
  tab = open_tab("/")
  choose_number(tab, number)
  finish(tab)
  expect tab.has_text(css(".verdict"), "ML flooded the town")
  expect blames_the_side_river(tab) == is_told
  expect tab.has_text(css(".verdict"), "The side river alone put 1 ML over") == is_told
}

test "a slip that floods the town is neither praised nor put down to the side river" {
  set_time_limit(8m)
  tab = open_tab("/")
  tab.click("Ask the adviser")
  for _ in 0..20 {
    tab.click("Use its plan")
    if tab.texts(css(".clock")) == ["Wed 18:00"] { tab.click("Open 2 gates") }
    commit(tab, 1)
  }

  finish(tab)
  expect tab.texts(css(".verdict > *")) == [
    "Room to improve, and it ended badly",
    "28 ML flooded the town, and no summer water was given away.",
    "The town had 10 hours of warning.",
    "By the forecasts that you had, 19 of your 20 decisions held up. The rest added $100k to the expected cost.",
  ]
}

fn report_on(number: Int, warning: Watch?, gates: Int = 0) -> Text? {
  warning_report(kept_to(number, warning_at(warning, gates: gates)).ledger)
}

test "the verdict tells how much warning the town had" {
  expect report_on(agnes, none) == "The town flooded with no warning."
  expect report_on(agnes, 10) == "The town had 10 hours of warning."
  expect report_on(agnes, 0) == "The town had 70 hours of warning."
  expect report_on(118, 12, gates: 2) == "The town had 10 hours of warning."
  expect report_on(118, 11) == "The town flooded with no warning."
  expect report_on(finn, none) is none
  expect warning_report(Ledger().run_until(120, warning_at(0), burst(1, 2, side: 1_401)))
    == "The town had 1 hour of warning."
}

test "a warning lowers her bill, and not that of the gates left shut" {
  set_time_limit(8m)
  tab = open_tab("/")
  tab.click("Warn on Wed 18:00")
  finish(tab)
  expect tab.texts(css(".verdict .notice")) == ["The town had 4 hours of warning."]
  totals = tab.texts(css(".summary .total"))
  expect (totals[0], totals[2]) == ("$15.55M", "$15.75M")
}

test "a false alarm is billed apart, and goes in the logbook" {
  set_time_limit(8m)
  tab = open_tab("/")
  choose_number(tab, finn)
  tab.click("Warn on Wed 00:00")
  finish(tab)
  expect tab.texts(css(".verdict .notice")) == ["The warning was a false alarm, and cost $144k."]
  expect tab.texts(css(".summary .yours dd"))
    == ["$0 of flooding, $0 of summer water and $144k of false alarms", "$144k"]
  expect (percent(tab, ".summary .yours .false-alarm") else 0) > 0
  expect percent(tab, ".summary .yours .flood") == 0
  tab.click("Choose a storm")
  expect logged(tab, finn) == "First run $144k"
}
