import test_tabs { css, open_tab }
import ../driving { commit, drawn }
import ../rules/samples { at_start, burst }

fn with_storms(count: Int) -> Briefing { at_start(count, burst(70, 80, inflow: 1_060, side: 500)) }

test "the range runs from the driest forecast's inflow to the wettest's" {
  expect range(with_storms(3)) == "0 to 11,000"
  expect range(with_storms(20)) == "about 11,000"
}

test "the trend follows the average" {
  expect trend(with_storms(3), with_storms(9)).contains("wetter")
  expect trend(with_storms(9), with_storms(3)).contains("drier")
  expect trend(with_storms(3), with_storms(4)).contains("hardly moved")
}

test "the funnel and the words follow the forecasts that have been issued" with test_tabs {
  tab = open_tab("/")
  commit(tab, 6)
  wettest = drawn(tab, ".chart-inflow .future:first-of-type")[1..].sum()
  expect tab.count(css(".funnel path")) == 7
  expect (tab.attribute(css(".funnel path:last-child"), "d") else "").ends_with("M6,{-wettest}h0")
  expect tab.has_text(css(".bulletin p"), "to {(wettest + 500) / 1_000},000 ML in all")
}
