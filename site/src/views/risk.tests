import test_tabs { becomes_true, css, open_tab }
import ../driving { draw, reach, tooltip, use_advice }

with test_tabs

test "a tooltip doesn't go on calling a flood safe once the clock has moved" {
  set_time_limit(8m)
  (tab, by_keyboard) = (open_tab("/"), each(false, true))
  for _ in 0..7 {
    tab.press("4")
    tab.press("c")
  }

  tab.press("4")
  tab.click("Let it run")
  reach(tab, css(".peak:nth-child(12)"), by_keyboard)
  expect tooltip(tab)
    == "Forecast 12: the river stays in its banks at 1,071 ML/h, and the reservoir ends 100% full."
  expect becomes_true(2s, () => tab.is_visible("Let it run"))
  expect tab.texts(css(".clock, .risk strong")) == ["Wed 00:00", "14 of 20"]
  expect tooltip(tab) == ""

  // Coming back to the bar tells the new forecast.
  reach(tab, css(".peak:nth-child(11)"), by_keyboard)
  reach(tab, css(".peak:nth-child(12)"), by_keyboard)
  expect tooltip(tab)
    == "Forecast 12: the river floods the town at 2,584 ML/h, and the reservoir ends 100% full."
}

test "nor does a tooltip go on telling of a flood that's no longer forecast" {
  set_time_limit(8m)
  tab = open_tab("/")
  use_advice(tab)
  tab.click("Let it run")
  tab.hover(css(".peak:nth-child(14)"))
  expect tooltip(tab).contains("floods the town at 1,747 ML/h")
  expect becomes_true(30s, () => tab.is_visible("Let it run"))
  expect tab.texts(css(".clock, .risk strong")) == ["Tue 18:00", "4 of 20"]
  expect tooltip(tab) == ""

  tab.hover(css("h1"))
  tab.hover(css(".peak:nth-child(14)"))
  expect tooltip(tab).contains("stays in its banks at 1,036 ML/h")
}

test "one forecast floods the town, and four flood it" {
  set_time_limit(8m)
  tab = open_tab("/")
  draw(tab, "66666666600000000000")
  expect tab.texts(css(".risk > *"))
    == ["1 of 20", "forecasts floods the town from here on, under your plan"]
  tab.press_in("Gates from Wed 06:00", "end")
  expect tab.texts(css(".risk > *"))
    == ["4 of 20", "forecasts flood the town from here on, under your plan"]
}
