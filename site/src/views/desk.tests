import random
import test_tabs { BrowserTab, becomes_true, css, open_tab, wait }
import ../driving {
  choose_storm, commit, draw, drawn, open_window, percent, planned, scroll_to, scrolled, tab_until,
}
import ../rules/samples { bram }
import ../words

with test_tabs

fn damage_from(town: [Int], warned_at: Int?) -> Int {
  first = town.find_where(flow => flow > 1_400) else return 0
  notice = (first - (warned_at else first)).clamp(0, 10)
  1_000_000 - 50_000 * notice + 400 * town.sum(flow => max(flow - 1_400, 0))
}

// Works the risk and the costs out from the lines on the charts, and compares what's stated.
fn check_figures(tab: BrowserTab, now: Int, warned_at: Int? = none) -> Int {
  var floods = 0, damage = 0, lost = 0, alarms = 0
  for n in 1..=20 {
    town = drawn(tab, ".chart-town .future:nth-of-type({n})")
    if town[now + 1..].any(flow => flow > 1_400) { floods += 1 }
    damage += damage_from(town[1..], warned_at)
    if warned_at is some(hour) and town.all(flow => flow <= 1_400) {
      alarms += 2_000 * (120 - hour)
    }

    lost += 200 * max(114_000 - drawn(tab, ".chart-reservoir .future:nth-of-type({n})")[120], 0)
  }

  expect tab.texts(css(".risk strong")) == ["{floods} of 20"]
  expect tab.count(css(".peak.floods")) == floods
  var figures: List<Text> = [words.dollars(damage / 20), words.dollars(lost / 20)]
  past = damage_from(drawn(tab, ".chart-town .future:first-of-type")[1..=now], warned_at)
  if past > 0 {
    figures.insert(1, "{words.dollars(past)} already done")
  } else {
    figures.push(words.dollars(alarms / 20))
  }

  expect tab.texts(css(".expected dd")) == figures
  floods
}

test "the risk and the costs are those of the lines that are drawn" {
  tab = open_tab("/")
  with_gates_shut = check_figures(tab, 0)
  for hour in 0..42 by 6 { tab.press_in("Gates from {words.moment(hour)}", "end") }
  expect 0 < check_figures(tab, 0) < with_gates_shut
  commit(tab, 11)
  expect check_figures(tab, 66) > 0

  // The town floods, and then the river drops.
  commit(tab, 8)
  expect check_figures(tab, 114) == 0
  expect (percent(tab, ".peak:last-child i") else 100) < 50
}

test "a warning is priced in each of the lines that are drawn, and moves none of them" {
  tab = open_tab("/")
  for hour in 0..42 by 6 { tab.press_in("Gates from {words.moment(hour)}", "end") }
  (risk, town) = (check_figures(tab, 0), drawn(tab, ".chart-town .future:first-of-type"))
  for hour in [0, 114, 66] {
    tab.click("Warn on {words.moment(hour)}")
    expect check_figures(tab, 0, warned_at: hour) == risk
    expect drawn(tab, ".chart-town .future:first-of-type") == town
  }

  for now in [30, 60, 90] {
    commit(tab, 5)
    _ = check_figures(tab, now, warned_at: 66)
  }
}

test "with no risk left, all of the flood damage is already done" {
  tab = open_tab("/")
  for _ in 0..19 {
    tab.click("Open 3 gates")
    commit(tab, 1)
  }

  tab.click("Open 3 gates")
  expect tab.texts(css(".clock, .risk strong")) == ["Fri 18:00", "0 of 20"]
  expect tab.texts(css(".expected dd"))[..2] == ["$2.73M", "$2.73M already done"]
}

test "the first flood doesn't move the commit button from under the pointer" {
  set_time_limit(8m)
  tab = open_tab("/")
  tab.resize(1_366, 1_000)
  before = tab.bounding_box("Commit 6 hours")
  commit(tab, 15)
  expect tab.is_visible("$13.23M already done") and tab.bounding_box("Commit 6 hours") == before
}

test "what's already done is on one line, beside its figure and clear of the next" {
  set_time_limit(8m)
  tab = open_tab("/")
  tab.resize(1_280, 800)
  tab.click("Warn on Wed 12:00")
  commit(tab, 12)
  for done in ["$905k already done", "$12.73M already done"] {
    expect tab.texts(css(".done")) == [done]
    (box, figure) = (tab.bounding_box(css(".done")), tab.bounding_box(css(".expected .flood")))
    expect box.height < 20.0 and box.y + box.height <= figure.y + figure.height
    expect box.x + box.width < tab.bounding_box(css(".expected .summer")).x
    expect not tab.overflows_horizontally(css(".done"))
      and not tab.overflows_horizontally(css(".expected"))
    commit(tab, 3)
  }
}

const repeated_risk = css(".controls header b")

test "a phone repeats the risk beside the gates" {
  tab = open_tab("/")
  tab.resize(360, 740)
  expect tab.texts(repeated_risk) == ["Risk {check_figures(tab, 0)} of 20"]
}

fn is_on_screen(tab: BrowserTab, target: Str, height: Int) -> Bool {
  box = tab.bounding_box(target)
  box.y >= -1.0 and box.y + box.height <= F64(height) + 1.0
}

fn is_clear_of(tab: BrowserTab, target: Str, panel: Str) -> Bool {
  (box, other) = (tab.bounding_box(target), tab.bounding_box(css(panel)))
  box.y + box.height <= other.y
    or box.y >= other.y + other.height
    or box.x + box.width <= other.x
    or box.x >= other.x + other.width
}

test "a middling window repeats the risk beside the gates too, and it follows the plan" {
  set_time_limit(8m)
  (tab, (width, height)) = (open_tab("/"), each((800, 600), (950, 700), (844, 390)))
  tab.resize(width, height)
  expect tab.texts(repeated_risk) == ["Risk 18 of 20"] and is_on_screen(tab, repeated_risk, height)
  scroll_to(tab, css(".planner"), 20.0)
  expect is_clear_of(tab, css(".planner"), ".controls")
  expect tab.texts(repeated_risk) == ["Risk 18 of 20"] and is_on_screen(tab, repeated_risk, height)
  draw(tab, "44444444400000000000")
  expect tab.texts(repeated_risk) == ["Risk 8 of 20"] and is_on_screen(tab, repeated_risk, height)
}

test "Tab brings the first of the risk's bars out from under the controls" {
  set_time_limit(8m)
  (tab, bar) = (open_tab("/"), css(".peak:first-child"))
  tab.resize(800, 600)
  expect tab_until(tab, () => tab.is_focused(bar))
  expect is_on_screen(tab, bar, 600) and is_clear_of(tab, bar, ".controls")
}

test "at any width, the controls show the risk just when they ride over the page" {
  set_time_limit(8m)
  tab = open_tab("/")
  for width in [320, 390, 480, 639, 640, 641, 767, 768, 769, 959, 960, 961, 1_280] {
    tab.resize(width, 400)
    (controls, charts) = (tab.bounding_box(css(".controls")), tab.bounding_box(css(".forecasts")))
    if controls.x + controls.width > charts.x {
      expect tab.texts(repeated_risk) == ["Risk 18 of 20"] and is_on_screen(tab, repeated_risk, 400)
    } else {
      expect tab.texts(repeated_risk).is_empty()
    }
  }
}

test "in any window, whatever Tab reaches is in view, and nothing rides over it" {
  set_time_limit(8m)
  (width, height) = each((320, 568), (568, 320), (800, 600), (960, 700), (961, 700))

  // A touch screen has the tallest controls.
  tab = open_window(width, height, has_touch: min(width, height) < 400)
  tab.focus("How it works")
  for key in ["tab", "shift+tab"] {
    loop {
      before = scrolled(tab)
      tab.press(key)
      if tab.is_focused("How it works") { break }

      // Between the last stop and the first, the focus is outside the page.
      if tab.count(css(".app :focus")) == 0 { continue }
      expect is_on_screen(tab, css(":focus"), height)
      if tab.count(css(".controls :focus")) == 1 {
        // The controls are always in view, so she keeps her place on the page.
        expect width > 960 or scrolled(tab) == before
      } else {
        expect is_clear_of(tab, css(":focus"), ".controls")
        expect tab.count(css(".forecasts :focus")) == 1
          or is_clear_of(tab, css(":focus"), ".forecasts")
      }
    }
  }
}

test "a commit releases what the buttons say, and the account adds up" {
  tab = open_tab("/")
  tab.click("Open 4 gates")
  expect tab.is_visible("800 ML/h") and tab.is_visible("Gates open until Mon 06:00")
  commit(tab, 2)
  expect planned(tab) == "40000000000000000000"
  expect tab.attribute("Open 0 gates", "aria-pressed") == "true"
  expect tab.texts(css(".account b")) == ["114,000", "1,200", "4,800", "0", "110,400"]
}

test "the account adds up while the dam spills" {
  tab = open_tab("/")
  tab.click("Open 1 gate")
  commit(tab, 14)
  inflow = drawn(tab, ".chart-inflow .measured")[1..].sum()
  expect tab.texts(css(".account b"))
    == ["114,000", inflow.with_commas(), "1,200", (inflow - 7_200).with_commas(), "120,000"]
}

test "a forecast's bar tells its story, and picks it out on every chart" {
  tab = open_tab("/")
  expect tab.count(css(".spotlit")) == 0
  tab.focus(css(".peak:last-child"))
  expect tab.count(css(".spotlit")) == 4
  peak = drawn(tab, ".chart-town .spotlit").max() else 0
  expect tab.name_of(css(".peak:last-child"))
    == "Forecast 20: the river floods the town at {peak.with_commas()} ML/h, and the reservoir ends 100% full."
}

test "the clock commits the plan as it runs, and stops when it's paused" {
  tab = open_tab("/")
  tab.click("Open 2 gates")
  tab.click("Let it run")
  wait(1600ms)
  tab.click("Pause")
  wait(1m)
  expect tab.texts(css(".clock")) == ["Mon 06:00"]
  expect tab.texts(css(".account b"))[2] == "2,400"
}

test "the clock stops by itself when the risk rises" {
  tab = open_tab("/")
  tab.click("Let it run")
  expect becomes_true(30s, () => tab.is_visible("Let it run"))
  risk = tab.texts(css(".risk strong"))[0].replace(" of 20", "")
  expect tab.has_text(css(".toast"), "to {risk}.")
  stopped_at = tab.texts(css(".clock"))
  wait(1m)
  expect tab.texts(css(".clock")) == stopped_at
}

test "the clock runs on while the risk holds or falls, and stops for a rise of one" {
  // With its gates shut, this storm's risk goes 20, 20, 20, 19, 18, 18, 19.
  tab = open_tab("/")
  choose_storm(tab, bram)
  tab.click("Let it run")
  expect becomes_true(30s, () => tab.is_visible("Let it run"))
  expect tab.texts(css(".clock")) == ["Tue 12:00"] and tab.has_text(css(".toast"), "from 18 to 19.")
}

test "a commit by hand doesn't rush the running clock" {
  tab = open_tab("/")
  tab.click("Let it run")
  wait(1400ms)
  commit(tab, 1)
  wait(1400ms)
  expect tab.texts(css(".clock")) == ["Mon 06:00"]
}

test "a commit by hand that raises the risk pauses the clock, and only then gives a notice" {
  set_time_limit(8m)
  (tab, is_running, by_key) = (open_tab("/"), each(true, false), each(true, false))
  draw(tab, "44444444400000000000")
  commit(tab, 6)
  expect tab.texts(css(".clock, .risk strong")) == ["Tue 12:00", "4 of 20"]
  if is_running { tab.press("r") }
  tab.press("c")
  expect tab.texts(css(".clock, .risk strong")) == ["Tue 18:00", "4 of 20"]
  expect tab.is_visible("Pause") == is_running

  if by_key { tab.press("c") } else { commit(tab, 1) }
  expect tab.is_visible("Let it run")
  expect tab.is_visible("Paused, as the risk rose from 4 to 12.") == is_running
  expect tab.count(css(".toast")) == if is_running { 1 } else { 0 }
  wait(10s)
  expect tab.texts(css(".clock, .risk strong")) == ["Wed 00:00", "12 of 20"]
}

fn stated_risk(tab: BrowserTab) -> Int {
  tab.texts(css(".risk strong"))[0].cut(' ').0.to_int() else panic("it starts with a number")
}

test "whatever makes a commit, the running clock pauses just when that raises the risk" {
  set_time_limit(8m)
  (tab, seed) = (open_tab("/"), each(1, 2, 3))
  draw(tab, "44444444400000000000")
  var rng = random.new(seed), is_running = false, watch = 0, pauses = 0
  while watch < 19 {
    if not is_running and rng.below(4) > 0 {
      tab.press("r")
      is_running = true
    }

    // Redrawing may raise the risk too, but it's no reason to pause.
    if rng.below(2) == 0 { tab.press("{rng.below(7)}") }
    expect tab.is_visible("Pause") == is_running

    before = stated_risk(tab)
    match rng.below(if is_running { 3 } else { 2 }) {
      0 => tab.press("c")
      1 => commit(tab, 1)
      else => wait(1510ms)
    }

    watch += 1
    after = stated_risk(tab)
    should_pause = is_running and after > before
    is_running = is_running and not should_pause
    expect tab.is_visible("Pause") == is_running
    expect tab.count(css(".toast")) == if should_pause { 1 } else { 0 }
    if should_pause {
      expect tab.is_visible("Paused, as the risk rose from {before} to {after}.")
      pauses += 1
      tab.hover(css("h1"))
      wait(10s)
    }

    expect tab.texts(css(".clock")) == [words.watch(watch)]
  }

  expect pauses > 0
}

test "the button and W set and clear this watch's warning, until it's given" {
  tab = open_tab("/")
  tab.click("Warn the town now")
  expect tab.attribute("Warn the town now", "aria-pressed") == "true"
  tab.press("w")
  expect tab.attribute("Warn the town now", "aria-pressed") == "false"
  commit(tab, 1)
  tab.press("w")
  tab.click("Let it run")
  wait(1600ms)
  tab.click("Pause")
  tab.press("w")
  commit(tab, 1)
  expect tab.is_disabled("The town has been warned")
  expect tab.texts(css(".siren")) == ["Warned Mon 06:00"]
}

test "what's already done allows for the notice, and W changes nothing, even after a reload" {
  tab = open_tab("/")
  commit(tab, 11)
  tab.press("w")
  commit(tab, 4)
  expect tab.texts(css(".clock, .expected dd"))
    == ["Thu 18:00", "$15.65M", "$13.03M already done", "$0"]
  before = tab.screen()
  for _ in 0..2 {
    tab.press("w")
    expect tab.screen() == before
    tab.reload()
  }
}
