import test_tabs { BrowserTab, css, open_tab }
import ../driving { commit, draw, drawn, percent }

with test_tabs

fn damage_from(town: [Int], warned_at: Int?) -> Int {
  first = town.find_where(flow => flow > 1_400) else return 0
  notice = (first - (warned_at else first)).clamp(0, 10)
  1_000_000 - 50_000 * notice + 400 * town.sum(flow => max(flow - 1_400, 0))
}

// Works the risk and the costs out from the lines on the charts, and compares what's stated.
pub fn check_figures(tab: BrowserTab, now: Int, warned_at: Int? = none) -> Int {
  var floods = 0, damage = 0, lost = 0, alarms = 0
  for n in 1..=20 {
    town = drawn(tab, ".chart-town .future:nth-of-type({n})")
    if town[now + 1..].any(flow => flow > 1_400) { floods += 1 }
    damage += damage_from(town[1..], warned_at)
    if warned_at is some(hour) and town.all(flow => flow <= 1_400) {
      alarms += 2_000 * (120 - hour)
    }

    lost += 200 * max(114_000 - drawn(tab, ".chart-reservoir .future:nth-of-type({n})")[120], 0)
  }

  expect tab.texts(css(".risk strong")) == ["{floods} of 20"]
  expect tab.count(css(".peak.floods")) == floods
  var figures: List<Text> = [words.dollars(damage / 20), words.dollars(lost / 20)]
  past = damage_from(drawn(tab, ".chart-town .future:first-of-type")[1..=now], warned_at)
  if past > 0 {
    figures.insert(1, "{words.dollars(past)} already done")
  } else {
    figures.push(words.dollars(alarms / 20))
  }

  expect tab.texts(css(".expected dd")) == figures
  floods
}

test "the risk and the costs are those of the lines that are drawn" {
  tab = open_tab("/")
  with_gates_shut = check_figures(tab, 0)
  for hour in 0..42 by 6 { tab.press_in("Gates from {words.moment(hour)}", "end") }
  expect 0 < check_figures(tab, 0) < with_gates_shut
  commit(tab, 11)
  expect check_figures(tab, 66) > 0

  // The town floods, and then the river drops.
  commit(tab, 8)
  expect check_figures(tab, 114) == 0
  expect (percent(tab, ".peak:last-child i") else 100) < 50
}

test "a warning is priced in each of the lines that are drawn, and moves none of them" {
  tab = open_tab("/")
  for hour in 0..42 by 6 { tab.press_in("Gates from {words.moment(hour)}", "end") }
  (risk, town) = (check_figures(tab, 0), drawn(tab, ".chart-town .future:first-of-type"))
  for hour in [0, 114, 66] {
    tab.click("Warn on {words.moment(hour)}")
    expect check_figures(tab, 0, warned_at: hour) == risk
    expect drawn(tab, ".chart-town .future:first-of-type") == town
  }

  for now in [30, 60, 90] {
    commit(tab, 5)
    _ = check_figures(tab, now, warned_at: 66)
  }
}

test "with no risk left, all of the flood damage is already done" {
  tab = open_tab("/")
  for _ in 0..19 {
    tab.click("Open 3 gates")
    commit(tab, 1)
  }

  tab.click("Open 3 gates")
  expect tab.texts(css(".clock, .risk strong")) == ["Fri 18:00", "0 of 20"]
  expect tab.texts(css(".expected dd"))[..2] == ["$2.73M", "$2.73M already done"]
}

test "what's already done allows for the notice, and W changes nothing, even after a reload" {
  tab = open_tab("/")
  commit(tab, 11)
  tab.press("w")
  commit(tab, 4)
  expect tab.texts(css(".clock, .expected dd"))
    == ["Thu 18:00", "$15.65M", "$13.03M already done", "$0"]
  before = tab.screen()
  for _ in 0..2 {
    tab.press("w")
    expect tab.screen() == before
    tab.reload()
  }
}

test "a forecast's bar tells its story, and picks it out on every chart" {
  tab = open_tab("/")
  expect tab.count(css(".spotlit")) == 0
  tab.focus(css(".peak:last-child"))
  expect tab.count(css(".spotlit")) == 4
  peak = drawn(tab, ".chart-town .spotlit").max() else 0
  expect tab.name_of(css(".peak:last-child"))
    == "Forecast 20: the river floods the town at {peak.with_commas()} ML/h, and the reservoir ends 100% full."
}

test "one forecast floods the town, and four flood it" {
  set_time_limit(8m)
  tab = open_tab("/")
  draw(tab, "66666666600000000000")
  expect tab.texts(css(".risk > *"))
    == ["1 of 20", "forecasts floods the town from here on, under your plan"]
  tab.press_in("Gates from Wed 06:00", "end")
  expect tab.texts(css(".risk > *"))
    == ["4 of 20", "forecasts flood the town from here on, under your plan"]
}
