// What fits where, in windows of every size.
import test_tabs { BrowserTab, css, open_tab }
import ../driving { commit, draw, finish, open_window, scroll_to, scrolled, tab_until }
import ./risk { check_figures }

with test_tabs

test "both screens fit a phone" {
  set_time_limit(8m)
  tab = open_tab("/")
  tab.resize(360, 740)
  expect not tab.overflows_horizontally(css("html"))
  finish(tab)
  expect not tab.overflows_horizontally(css("html"))
}

test "the forecast office's dots are above the fold all week, with the adviser's answer" {
  set_time_limit(8m)
  tab = open_tab("/")
  tab.resize(1_280, 800)
  tab.click("Ask the adviser")
  button = tab.bounding_box("Commit 6 hours")
  for _ in 0..20 {
    for selector in [".warn", ".advice", ".funnel", ".bulletin", ".forecasts"] {
      box = tab.bounding_box(css(selector))
      expect box.y >= 0.0 and box.y + box.height <= 800.0
    }

    expect tab.bounding_box(css(".funnel")).height >= 48.0
    expect tab.bounding_box("Commit 6 hours") == button
    commit(tab, 1)
  }
}

test "the first flood doesn't move the commit button from under the pointer" {
  set_time_limit(8m)
  tab = open_tab("/")
  tab.resize(1_366, 1_000)
  before = tab.bounding_box("Commit 6 hours")
  commit(tab, 15)
  expect tab.is_visible("$13.23M already done") and tab.bounding_box("Commit 6 hours") == before
}

test "what's already done is on one line, beside its figure and clear of the next" {
  set_time_limit(8m)
  tab = open_tab("/")
  tab.resize(1_280, 800)
  tab.click("Warn on Wed 12:00")
  commit(tab, 12)
  for done in ["$905k already done", "$12.73M already done"] {
    expect tab.texts(css(".done")) == [done]
    (box, figure) = (tab.bounding_box(css(".done")), tab.bounding_box(css(".expected .flood")))
    expect box.height < 20.0 and box.y + box.height <= figure.y + figure.height
    expect box.x + box.width < tab.bounding_box(css(".expected .summer")).x
    expect not tab.overflows_horizontally(css(".done"))
      and not tab.overflows_horizontally(css(".expected"))
    commit(tab, 3)
  }
}

const repeated_risk = css(".controls header b")

test "a phone repeats the risk beside the gates" {
  tab = open_tab("/")
  tab.resize(360, 740)
  expect tab.texts(repeated_risk) == ["Risk {check_figures(tab, 0)} of 20"]
}

fn is_on_screen(tab: BrowserTab, target: Str, height: Int) -> Bool {
  box = tab.bounding_box(target)
  box.y >= -1.0 and box.y + box.height <= F64(height) + 1.0
}

fn is_clear_of(tab: BrowserTab, target: Str, panel: Str) -> Bool {
  (box, other) = (tab.bounding_box(target), tab.bounding_box(css(panel)))
  box.y + box.height <= other.y
    or box.y >= other.y + other.height
    or box.x + box.width <= other.x
    or box.x >= other.x + other.width
}

test "a middling window repeats the risk beside the gates too, and it follows the plan" {
  set_time_limit(8m)
  (tab, (width, height)) = (open_tab("/"), each((800, 600), (950, 700), (844, 390)))
  tab.resize(width, height)
  expect tab.texts(repeated_risk) == ["Risk 18 of 20"] and is_on_screen(tab, repeated_risk, height)
  scroll_to(tab, css(".planner"), 20.0)
  expect is_clear_of(tab, css(".planner"), ".controls")
  expect tab.texts(repeated_risk) == ["Risk 18 of 20"] and is_on_screen(tab, repeated_risk, height)
  draw(tab, "44444444400000000000")
  expect tab.texts(repeated_risk) == ["Risk 8 of 20"] and is_on_screen(tab, repeated_risk, height)
}

test "Tab brings the first of the risk's bars out from under the controls" {
  set_time_limit(8m)
  (tab, bar) = (open_tab("/"), css(".peak:first-child"))
  tab.resize(800, 600)
  expect tab_until(tab, () => tab.is_focused(bar))
  expect is_on_screen(tab, bar, 600) and is_clear_of(tab, bar, ".controls")
}

test "at any width, the controls show the risk just when they ride over the page" {
  set_time_limit(8m)
  tab = open_tab("/")
  for width in [320, 390, 480, 639, 640, 641, 767, 768, 769, 959, 960, 961, 1_280] {
    tab.resize(width, 400)
    (controls, charts) = (tab.bounding_box(css(".controls")), tab.bounding_box(css(".forecasts")))
    if controls.x + controls.width > charts.x {
      expect tab.texts(repeated_risk) == ["Risk 18 of 20"] and is_on_screen(tab, repeated_risk, 400)
    } else {
      expect tab.texts(repeated_risk).is_empty()
    }
  }
}

test "in any window, whatever Tab reaches is in view, and nothing rides over it" {
  set_time_limit(8m)
  (width, height) = each((320, 568), (568, 320), (800, 600), (960, 700), (961, 700))

  // A touch screen has the tallest controls.
  tab = open_window(width, height, has_touch: min(width, height) < 400)
  tab.focus("How it works")
  for key in ["tab", "shift+tab"] {
    loop {
      before = scrolled(tab)
      tab.press(key)
      if tab.is_focused("How it works") { break }

      // Between the last stop and the first, the focus is outside the page.
      if tab.count(css(".app :focus")) == 0 { continue }
      expect is_on_screen(tab, css(":focus"), height)
      if tab.count(css(".controls :focus")) == 1 {
        // The controls are always in view, so she keeps her place on the page.
        expect width > 960 or scrolled(tab) == before
      } else {
        expect is_clear_of(tab, css(":focus"), ".controls")
        expect tab.count(css(".forecasts :focus")) == 1
          or is_clear_of(tab, css(":focus"), ".forecasts")
      }
    }
  }
}
