import random
import test_tabs { BrowserTab, css, open_tab, wait }
import ./driving { commit, finish, gate_rows, planned, reach, stamp, tab_until, tooltip }

with test_tabs

test "the keys do what the help says, and a held key commits once" {
  tab = open_tab("/")
  tab.press("4")
  tab.key_down("c")
  tab.key_repeat("c")
  tab.key_up("c")
  tab.press("6")
  tab.press("r")
  wait(1600ms)
  tab.click("How it works")
  expect tab.texts(css(".clock")) == ["Mon 12:00"] and planned(tab).starts_with("460")
}

test "the help gives the warning's prices" {
  tab = open_tab("/")
  tab.click("How it works")
  expect tab.has_text(css(".help"), "each hour of notice, up to 10, takes $50k off")
  expect tab.has_text(css(".help"), "costs $2,000 for each hour from the warning to the end")
}

test "the help tells of the replay's switch" {
  tab = open_tab("/")
  tab.click("How it works")
  expect tab.has_text(css(".help"), "Show the adviser's plan")
}

test "nothing happens behind the help" {
  tab = open_tab("/")
  tab.click("Let it run")
  tab.click("How it works")
  tab.press("w")
  tab.press("c")
  wait(10s)
  tab.click("Back to the dam")
  expect tab.attribute("Warn the town now", "aria-pressed") == "false"
  expect tab.texts(css(".clock")) == ["Mon 00:00"]
}

fn check_keyboard_sees_all(tab: BrowserTab) {
  // One round of Tab shows every tooltip.
  var tips = 0
  tab.focus("How it works")
  loop {
    tab.press("tab")
    if tab.is_focused("How it works") { break }
    if tab.count(css("[data-tip]:focus")) == 1 {
      expect tab.attribute(css(":focus"), "data-tip") == tooltip(tab)
      tips += 1
    }
  }

  expect tips == tab.count(css("[data-tip]"))

  // The arrow keys give the readings that the pointer does, from the first hour to the last.
  width = tab.bounding_box(css(".charts")).width
  var pointed = List<List<Text>>()
  for hour in 1..=120 by 7 {
    tab.point_at(css(".charts"), width * F64(hour) / 120.0 - 1.0, 60.0)
    pointed.push(tab.texts(css(".readout")))
  }

  tab.hover(css("h1"))
  at_rest = tab.texts(css(".readout"))
  expect tab_until(tab, () => tab.texts(css(".readout")) != at_rest)
  tab.press("home")
  for readings in pointed {
    expect tab.texts(css(".readout")) == readings
    for _ in 0..7 { tab.press("right") }
  }
}

test "on both screens, the keyboard shows whatever the pointer does" {
  set_time_limit(8m)
  tab = open_tab("/")
  check_keyboard_sees_all(tab)
  finish(tab)
  check_keyboard_sees_all(tab)
}

// Whatever a tooltip says is what the element under the pointer or the focus has to tell now.
fn are_tooltips_true(tab: BrowserTab) -> Bool {
  tab.texts(css("[role=tooltip]")).all(shown => {
    tab.count(css("[data-tip=\"{shown}\"]:is(:hover, :focus)")) > 0
  })
}

test "a tooltip is true at every moment of a drill, wherever the pointer and Tab go" {
  set_time_limit(8m)
  tab = open_tab("/")
  var rng = random.new(each(1, 2, 3)), seen = 0
  while tab.texts(css(".clock"))[0] != "Fri 18:00" {
    if tab.is_visible("Let it run") {
      tab.press("{rng.below(7)}")
      tab.press("r")
    }

    reach(tab, css(".peak:nth-child({1 + rng.below(20)})"), rng.below(2) == 0)
    for _ in 0..1 + rng.below(5) {
      wait(Duration.from_ms(100 + rng.below(600)))
      expect are_tooltips_true(tab)
      seen += tab.count(css("[role=tooltip]"))
      if tab.texts(css(".clock"))[0] == "Fri 18:00" { break }
    }
  }

  expect seen >= 10
}

// The finger comes down before the tooltip opens, so that its press can't be what hides it.
fn check_tooltip_through_a_touch(tab: BrowserTab, tipped: Str, touched: Str, slide: F64) {
  tab.finger_down(touched, 10.0, 10.0)
  reach(tab, tipped, true)
  before = tooltip(tab)
  expect before == tab.attribute(tipped, "data-tip")
  if slide > 0.0 { tab.finger_move(touched, 10.0 + slide, 10.0) }
  tab.finger_up()
  expect before != tab.attribute(tipped, "data-tip") and are_tooltips_true(tab)
}

test "on both screens, a tooltip stays true while a finger changes the plan that's shown" {
  set_time_limit(8m)
  tab = open_tab("/")
  tab.resize(1_280, 1_200)
  bar = css(".peak:nth-child(12)")
  check_tooltip_through_a_touch(tab, bar, gate_rows, 200.0)
  finish(tab)
  check_tooltip_through_a_touch(tab, bar, stamp(2), 0.0)
  check_tooltip_through_a_touch(tab, bar, css(".whose"), 0.0)
  cost = css(".comparisons > figure div:first-child > .track")
  check_tooltip_through_a_touch(tab, cost, stamp(8), 0.0)
}

test "both screens fit a phone" {
  set_time_limit(8m)
  tab = open_tab("/")
  tab.resize(360, 740)
  expect not tab.overflows_horizontally(css("html"))
  finish(tab)
  expect not tab.overflows_horizontally(css("html"))
}

test "the forecast office's dots are above the fold all week, with the adviser's answer" {
  set_time_limit(8m)
  tab = open_tab("/")
  tab.resize(1_280, 800)
  tab.click("Ask the adviser")
  button = tab.bounding_box("Commit 6 hours")
  for _ in 0..20 {
    for selector in [".warn", ".advice", ".funnel", ".bulletin", ".forecasts"] {
      box = tab.bounding_box(css(selector))
      expect box.y >= 0.0 and box.y + box.height <= 800.0
    }

    expect tab.bounding_box(css(".funnel")).height >= 48.0
    expect tab.bounding_box("Commit 6 hours") == button
    commit(tab, 1)
  }
}

test "the page survives being used at random" {
  set_time_limit(8m)
  open_tab("/").run_random_steps(150)
}
