// The clock that commits the plan as it runs, which is in session.stet.
import random
import test_tabs { BrowserTab, becomes_true, css, open_tab, wait }
import ./driving { choose_storm, commit, draw }
import ./rules/samples { bram }
import ./words

with test_tabs

test "the clock commits the plan as it runs, and stops when it's paused" {
  tab = open_tab("/")
  tab.click("Open 2 gates")
  tab.click("Let it run")
  wait(1600ms)
  tab.click("Pause")
  wait(1m)
  expect tab.texts(css(".clock")) == ["Mon 06:00"]
  expect tab.texts(css(".account b"))[2] == "2,400"
}

test "the clock stops by itself when the risk rises" {
  tab = open_tab("/")
  tab.click("Let it run")
  expect becomes_true(30s, () => tab.is_visible("Let it run"))
  risk = tab.texts(css(".risk strong"))[0].replace(" of 20", "")
  expect tab.has_text(css(".toast"), "to {risk}.")
  stopped_at = tab.texts(css(".clock"))
  wait(1m)
  expect tab.texts(css(".clock")) == stopped_at
}

test "the clock runs on while the risk holds or falls, and stops for a rise of one" {
  // With its gates shut, this storm's risk goes 20, 20, 20, 19, 18, 18, 19.
  tab = open_tab("/")
  choose_storm(tab, bram)
  tab.click("Let it run")
  expect becomes_true(30s, () => tab.is_visible("Let it run"))
  expect tab.texts(css(".clock")) == ["Tue 12:00"] and tab.has_text(css(".toast"), "from 18 to 19.")
}

test "a commit by hand doesn't rush the running clock" {
  tab = open_tab("/")
  tab.click("Let it run")
  wait(1400ms)
  commit(tab, 1)
  wait(1400ms)
  expect tab.texts(css(".clock")) == ["Mon 06:00"]
}

test "a commit by hand that raises the risk pauses the clock, and only then gives a notice" {
  set_time_limit(8m)
  (tab, is_running, by_key) = (open_tab("/"), each(true, false), each(true, false))
  draw(tab, "44444444400000000000")
  commit(tab, 6)
  expect tab.texts(css(".clock, .risk strong")) == ["Tue 12:00", "4 of 20"]
  if is_running { tab.press("r") }
  tab.press("c")
  expect tab.texts(css(".clock, .risk strong")) == ["Tue 18:00", "4 of 20"]
  expect tab.is_visible("Pause") == is_running

  if by_key { tab.press("c") } else { commit(tab, 1) }
  expect tab.is_visible("Let it run")
  expect tab.is_visible("Paused, as the risk rose from 4 to 12.") == is_running
  expect tab.count(css(".toast")) == if is_running { 1 } else { 0 }
  wait(10s)
  expect tab.texts(css(".clock, .risk strong")) == ["Wed 00:00", "12 of 20"]
}

fn stated_risk(tab: BrowserTab) -> Int {
  tab.texts(css(".risk strong"))[0].cut(' ').0.to_int() else panic("it starts with a number")
}

test "whatever makes a commit, the running clock pauses just when that raises the risk" {
  set_time_limit(8m)
  (tab, seed) = (open_tab("/"), each(1, 2, 3))
  draw(tab, "44444444400000000000")
  var rng = random.new(seed), is_running = false, watch = 0, pauses = 0
  while watch < 19 {
    if not is_running and rng.below(4) > 0 {
      tab.press("r")
      is_running = true
    }

    // Redrawing may raise the risk too, but it's no reason to pause.
    if rng.below(2) == 0 { tab.press("{rng.below(7)}") }
    expect tab.is_visible("Pause") == is_running

    before = stated_risk(tab)
    match rng.below(if is_running { 3 } else { 2 }) {
      0 => tab.press("c")
      1 => commit(tab, 1)
      else => wait(1510ms)
    }

    watch += 1
    after = stated_risk(tab)
    should_pause = is_running and after > before
    is_running = is_running and not should_pause
    expect tab.is_visible("Pause") == is_running
    expect tab.count(css(".toast")) == if should_pause { 1 } else { 0 }
    if should_pause {
      expect tab.is_visible("Paused, as the risk rose from {before} to {after}.")
      pauses += 1
      tab.hover(css("h1"))
      wait(10s)
    }

    expect tab.texts(css(".clock")) == [words.watch(watch)]
  }

  expect pauses > 0
}
