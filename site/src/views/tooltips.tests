// A tooltip never outlives what it tells, on either screen.
import random
import test_tabs { BrowserTab, becomes_true, css, open_tab, wait }
import ../driving { finish, gate_rows, reach, stamp, tooltip, use_advice }

with test_tabs

test "a tooltip doesn't go on calling a flood safe once the clock has moved" {
  set_time_limit(8m)
  (tab, by_keyboard) = (open_tab("/"), each(false, true))
  for _ in 0..7 {
    tab.press("4")
    tab.press("c")
  }

  tab.press("4")
  tab.click("Let it run")
  reach(tab, css(".peak:nth-child(12)"), by_keyboard)
  expect tooltip(tab)
    == "Forecast 12: the river stays in its banks at 1,071 ML/h, and the reservoir ends 100% full."
  expect becomes_true(2s, () => tab.is_visible("Let it run"))
  expect tab.texts(css(".clock, .risk strong")) == ["Wed 00:00", "14 of 20"]
  expect tooltip(tab) == ""

  // Coming back to the bar tells the new forecast.
  reach(tab, css(".peak:nth-child(11)"), by_keyboard)
  reach(tab, css(".peak:nth-child(12)"), by_keyboard)
  expect tooltip(tab)
    == "Forecast 12: the river floods the town at 2,584 ML/h, and the reservoir ends 100% full."
}

test "a tooltip doesn't go on telling of a flood that's no longer forecast" {
  set_time_limit(8m)
  tab = open_tab("/")
  use_advice(tab)
  tab.click("Let it run")
  tab.hover(css(".peak:nth-child(14)"))
  expect tooltip(tab).contains("floods the town at 1,747 ML/h")
  expect becomes_true(30s, () => tab.is_visible("Let it run"))
  expect tab.texts(css(".clock, .risk strong")) == ["Tue 18:00", "4 of 20"]
  expect tooltip(tab) == ""

  tab.hover(css("h1"))
  tab.hover(css(".peak:nth-child(14)"))
  expect tooltip(tab).contains("stays in its banks at 1,036 ML/h")
}

// Whatever a tooltip says is what the element under the pointer or the focus has to tell now.
fn are_tooltips_true(tab: BrowserTab) -> Bool {
  tab.texts(css("[role=tooltip]")).all(shown => {
    tab.count(css("[data-tip=\"{shown}\"]:is(:hover, :focus)")) > 0
  })
}

test "a tooltip is true at every moment of a drill, wherever the pointer and Tab go" {
  set_time_limit(8m)
  tab = open_tab("/")
  var rng = random.new(each(1, 2, 3)), seen = 0
  while tab.texts(css(".clock"))[0] != "Fri 18:00" {
    if tab.is_visible("Let it run") {
      tab.press("{rng.below(7)}")
      tab.press("r")
    }

    reach(tab, css(".peak:nth-child({1 + rng.below(20)})"), rng.below(2) == 0)
    for _ in 0..1 + rng.below(5) {
      wait(Duration.from_ms(100 + rng.below(600)))
      expect are_tooltips_true(tab)
      seen += tab.count(css("[role=tooltip]"))
      if tab.texts(css(".clock"))[0] == "Fri 18:00" { break }
    }
  }

  expect seen >= 10
}

// The finger comes down before the tooltip opens, so that its press can't be what hides it.
fn check_tooltip_through_a_touch(tab: BrowserTab, tipped: Str, touched: Str, slide: F64) {
  tab.finger_down(touched, 10.0, 10.0)
  reach(tab, tipped, true)
  before = tooltip(tab)
  expect before == tab.attribute(tipped, "data-tip")
  if slide > 0.0 { tab.finger_move(touched, 10.0 + slide, 10.0) }
  tab.finger_up()
  expect before != tab.attribute(tipped, "data-tip") and are_tooltips_true(tab)
}

test "on both screens, a tooltip stays true while a finger changes the plan that's shown" {
  set_time_limit(8m)
  tab = open_tab("/")
  tab.resize(1_280, 1_200)
  bar = css(".peak:nth-child(12)")
  check_tooltip_through_a_touch(tab, bar, gate_rows, 200.0)
  finish(tab)
  check_tooltip_through_a_touch(tab, bar, stamp(2), 0.0)
  check_tooltip_through_a_touch(tab, bar, css(".whose"), 0.0)
  cost = css(".comparisons > figure div:first-child > .track")
  check_tooltip_through_a_touch(tab, cost, stamp(8), 0.0)
}
