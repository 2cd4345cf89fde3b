import test_tabs { css, open_tab }
import ../driving {
  beat_the_adviser, choose_storm, commit, figures, finish, go_to, switch, warning,
}
import ../rules/samples { finn }

with test_tabs

test "the operator's bar is the cheaper of her own plan and the adviser's sequel" {
  set_time_limit(8m)
  tab = open_tab("/")
  finish(tab)

  // On Monday she planned no release at all, but there was time to make up for any opening.
  go_to(tab, 0)
  expect Set.of(tab.texts(css(".ruling .total"))[..7]).size == 1

  beat_the_adviser(tab)
  finish(tab)
  go_to(tab, 10)
  [flood, water, alarms] = tab.texts(css(".expected dd")) else panic("there are three averages")
  expect tab.texts(css(".ruling .yours .track"))
    == List.filled(2, "{flood} of flooding, {water} of summer water and {alarms} of false alarms")
}

test "a needless warning is priced beside the same gates without it" {
  set_time_limit(8m)
  tab = open_tab("/")
  choose_storm(tab, finn)
  tab.click("Warn on Thu 18:00")
  finish(tab)
  go_to(tab, 15)
  expect tab.texts(css(".ruling header > *"))
    == ["Thu 18:00: you opened 0 gates and warned", "Shouldn't have warned"]
  expect tab.texts(css(".either-way dt, .either-way .total"))
    == ["Warning then", "$60k", "No warning then", "$0"]
  expect tab.texts(css(".ruling .yours dt")) == ["0 gates, warning", "Warning then"]

  expect warning(tab) == "Planned for Thu 18:00" and figures(tab) == ["0 of 20", "$0", "$0", "$60k"]
  tab.click(switch)
  expect warning(tab) == "No warning planned" and figures(tab) == ["0 of 20", "$0", "$0", "$0"]

  // After that there was no choice to make.
  go_to(tab, 16)
  expect tab.texts(css(".ruling .grade")) == ["Sound"] and tab.count(css(".either-way")) == 0
}

test "the right gates with no warning are told apart from holding too much" {
  set_time_limit(8m)
  tab = open_tab("/")
  commit(tab, 10)
  tab.click("Open 6 gates")
  finish(tab)
  go_to(tab, 10)
  expect tab.texts(css(".ruling header > *"))
    == ["Wed 12:00: you opened 6 gates", "Should have warned"]
  expect tab.texts(css(".ruling p"))[0]
    .starts_with("The adviser would have opened 6 gates and warned the town then.")
  expect tab.texts(css(".stamp b"))[10] == "!" and tab.count(css(".either-way")) == 1

  // The town had flooded by Thursday.
  go_to(tab, 13)
  expect tab.count(css(".either-way")) == 0 and not tab.has_text(css(".ruling p"), "warn")
}

test "the bars for her gates line up with those above them" {
  set_time_limit(8m)
  tab = open_tab("/")
  finish(tab)
  for width in [1_280, 360] {
    tab.resize(width, 800)

    // The longer labels are below on Monday, and above on Wednesday.
    for watch in [0, 10] {
      go_to(tab, watch)
      above = tab.bounding_box(css(".comparisons > figure .yours .track"))
      below = tab.bounding_box(css(".either-way .yours .track"))
      expect (below.x, below.width) == (above.x, above.width) and above.width > 100.0
    }
  }
}
