// Whole drills, from the first screen to the review, with every figure written out.
import test_tabs { css, open_tab }
import ./driving { choose_storm, commit, draw, figures, finish, planned, switch, warning }
import ./rules/samples { dev }

with test_tabs

// This is README.md's example.
test "following the adviser through Agnes pays off, for the price of a false alarm" {
  set_time_limit(8m)
  tab = open_tab("/")
  expect tab.texts(css(".risk strong")) == ["18 of 20"]
  tab.click("Ask the adviser")
  expect tab.texts(css(".advice p")) == [
    "Open 4 gates now. Warn the town on Wed 18:00. Its plan floods the town in 7 of 20, "
      + "and costs $1.85M on average. That's $6.49M less than yours.",
  ]

  for _ in 0..20 {
    tab.click("Use its plan")
    commit(tab, 1)
  }

  finish(tab)
  expect tab.texts(css(".verdict h2, .verdict .notice"))
    == ["Sound calls, and they paid off", "The warning was a false alarm, and cost $120k."]
  expect tab.texts(css(".summary .total")) == ["$120k", "$120k", "$15.75M", "$0"]
}

test "keeping to Monday's plan through Dev is costly, and the replay opens where it cost most" {
  set_time_limit(8m)
  tab = open_tab("/")
  choose_storm(tab, dev)
  draw(tab, "22222222222200000000")
  tab.click("Warn on Wed 00:00")
  expect figures(tab) == ["16 of 20", "$4.68M", "$30k", "$29k"]

  finish(tab)
  expect tab.texts(css(".verdict > *")) == [
    "Costly calls, and it showed",
    "2,491 ML flooded the town, and no summer water was given away.",
    "The town had 36 hours of warning.",
    "By the forecasts that you had, 11 of your 20 decisions held up. The rest added $7.44M to the expected cost.",
  ]
  expect tab.texts(css(".summary .total")) == ["$1.50M", "$1.30M", "$8.47M", "$0"]
  expect tab.texts(css(".stamp b")).join("") == "✓".repeat(5) + "▲".repeat(9) + "✓".repeat(6)

  expect tab.texts(css(".ruling h2")) == ["Thu 06:00: you opened 0 gates"]
  expect tab.texts(css(".ruling .total"))
    == ["$3.29M", "$3.07M", "$2.76M", "$2.44M", "$2.02M", "$1.60M", "$1.44M"]
  tab.click(switch)
  expect (planned(tab), warning(tab)) == ("22222222222206600000", "Given on Wed 00:00")
}
