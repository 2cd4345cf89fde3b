import test_tabs { BrowserTab, css, open_tab }
import ../driving { commit, drawn, finish, percent, tab_until }
import ../rules/drill { Drill }
import ../rules/samples { agnes }

with test_tabs

test "each chart draws all twenty forecasts through the shut dam" {
  tab = open_tab("/")
  expect tab.count(css(".future")) == 80 and tab.count(css(".measured")) == 0
  for i, forecast in Drill(agnes).latest_briefing().forecasts {
    var stored: List<Int> = [114_000], town = List<Int>()
    for at, rivers in forecast {
      town.push(rivers.side + max(stored[at] + rivers.inflow - 120_000, 0))
      stored.push(min(stored[at] + rivers.inflow, 120_000))
    }

    line = ".future:nth-of-type({20 - i})"
    expect drawn(tab, ".chart-inflow {line}")[1..] == forecast.map(it => Int(it.inflow))
    expect drawn(tab, ".chart-side {line}")[1..] == forecast.map(it => Int(it.side))
    expect drawn(tab, ".chart-reservoir {line}") == stored
    expect drawn(tab, ".chart-town {line}")[1..] == town
    expect tab.count(css("{line}.floods")) == if town.any(flow => flow > 1_400) { 4 } else { 0 }
  }
}

test "the captions give the range of what's still to come" {
  tab = open_tab("/")
  commit(tab, 14)
  peaks = List
    .filled_by(20, i => drawn(tab, ".chart-town .future:nth-of-type({i + 1})")[85..].max() else 0)
    .sorted()
  expect tab.texts(css(".readout"))[2..]
    == ["Ends: 100% full", "Peak ahead: {peaks[0].with_commas()} to {peaks[19].with_commas()} ML/h"]
}

test "the measured line stops at the present" {
  tab = open_tab("/")
  commit(tab, 1)
  expect tab.texts(css(".clock")) == ["Mon 06:00"]
  expect drawn(tab, ".chart-reservoir .measured") == List.filled_by(7, hour => 114_000 + 100 * hour)
}

test "pointing at an hour reads the gauges there" {
  tab = open_tab("/")
  width = tab.bounding_box(css(".charts")).width
  tab.point_at(css(".charts"), width / 5.0, 60.0)
  expect tab.texts(css(".chart .readout"))
    == ["Tue 00:00: 100 ML/h", "Tue 00:00: 60 ML/h", "Tue 00:00: 97% full", "Tue 00:00: 60 ML/h"]
}

test "Tab reaches the readings of an hour" {
  tab = open_tab("/")
  commit(tab, 4)
  expect tab_until(tab, () => tab.texts(css(".readout"))[2] == "Tue 00:00: 97% full")
  for key in ["end", "right", "left"] { tab.press(key) }
  expect tab.texts(css(".readout"))[2] == "Fri 23:00: 100% full"
  tab.press("tab")
  expect tab.texts(css(".readout"))[2] == "Ends: 100% full"
}

test "the marks and the present are in their places on the scales" {
  tab = open_tab("/")
  commit(tab, 2)
  expect tab.attribute(css(".chart-town svg"), "viewBox") == "0 -3000 120 3000"
  expect tab.attribute(css(".chart-reservoir svg"), "viewBox") == "0 -132000 120 72000"
  expect percent(tab, ".banks") == 47 and percent(tab, ".chart-town .past") == 10
  expect percent(tab, ".crest") == 83 and percent(tab, ".mark.summer") == 75
}

const days = "Hour to read the charts at"

fn distance_below_days(tab: BrowserTab, selector: Str) -> F64 {
  (tab.bounding_box(css(selector)).y - tab.bounding_box(days).y).round()
}

test "the narrowest phone shows all of a reading in the replay" {
  set_time_limit(8m)
  tab = open_tab("/")
  tab.resize(320, 700)
  finish(tab)
  before = distance_below_days(tab, ".planner")
  tab.focus(days)
  for _ in 0..18 { tab.press("right") }
  expect tab.texts(css(":is(.chart-inflow, .chart-town) .readout")) == [
    "Thu 06:00: 2,496 to 5,603 ML/h, really 4,103",
    "Thu 06:00: 2,875 to 6,319 ML/h, really 4,457",
  ]
  expect not tab.overflows_horizontally(css(".readout"))
  expect distance_below_days(tab, ".planner") == before
  expect not tab.overflows_horizontally(css("html"))
}

// No part of a caption is cut off, runs out of its caption or lies over what's below it.
fn check_captions_are_whole(tab: BrowserTab) {
  expect not tab.overflows_horizontally(css("html, figcaption, figcaption > *"))
  plots = tab.bounding_boxes(css(".plot"))
  for i, reading in tab.bounding_boxes(css(".readout")) {
    expect reading.y + reading.height <= plots[i].y and plots[i].height >= 16.0
  }
}

// These are on both sides of each width where the captions or the columns are rearranged.
const widths = [320, 360, 384, 385, 640, 641, 960, 961]

fn check_readings(tab: BrowserTab, steady: [Str]) {
  var at_rest = List<List<F64>>()
  tab.focus("How it works")
  for width in widths {
    tab.resize(width, 700)
    check_captions_are_whole(tab)
    at_rest.push(steady.map(selector => distance_below_days(tab, selector)))
  }

  // The readings are shortest on Monday, and longest as the storm peaks.
  tab.press_in(days, "home")
  for hours in [0, 70, 7, 12] {
    for _ in 0..hours { tab.press("right") }
    for i, width in widths {
      tab.resize(width, 700)
      check_captions_are_whole(tab)
      expect steady.map(selector => distance_below_days(tab, selector)) == at_rest[i]
    }
  }
}

test "on both screens and at any width, each caption is whole, and a reading moves no control" {
  set_time_limit(8m)
  tab = open_tab("/")
  check_readings(tab, [".watches"])
  finish(tab)
  check_readings(tab, [".whose", ".watches"])
}

test "up and down move along the row of days too" {
  tab = open_tab("/")
  tab.focus(days)
  for key in ["up", "up", "up", "down"] { tab.press(key) }
  expect tab.texts(css(".readout"))[0] == "Mon 03:00: 100 ML/h"
}
