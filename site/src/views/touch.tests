import test_tabs { BrowserTab, css, open_blank_tab }
import ../driving { planned, scroll_to, scrolled, use_advice, warning }

with test_tabs

const gates = css(".watches")
const warnings = css(".warning-row")

fn open_phone() -> BrowserTab {
  tab = open_blank_tab()
  tab.add_touch_screen()
  tab.resize(390, 800)
  tab.visit("/")
  tab
}

// The middle of a watch's cell, in the planner's row for that many gates, or in the warning's row.
fn cell(tab: BrowserTab, target: Str, watch: Int, row: Int = 0) -> (F64, F64) {
  box = tab.bounding_box(target)
  down = if target == gates { (6.5 - F64(row)) / 7.0 } else { 0.5 }
  (box.width * (F64(watch) + 0.5) / 20.0, box.height * down)
}

test "a swipe up from the planner or the warning's row scrolls, and changes nothing" {
  tab = open_phone()
  use_advice(tab)
  for (target, watch) in [(gates, 14), (warnings, 16)] {
    scroll_to(tab, target, 450.0)
    ((x, y), before) = (cell(tab, target, watch), scrolled(tab))
    tab.finger_down(target, x, y)
    tab.finger_move(target, x + 15.0, y - 250.0)
    tab.finger_up()
    expect (planned(tab), warning(tab)) == ("44444444420000000000", "Planned for Wed 18:00")
    expect scrolled(tab) > before + 200.0
  }

  tab.reload()
  expect (planned(tab), warning(tab)) == ("44444444420000000000", "Planned for Wed 18:00")
}

test "a finger draws sideways and taps, and a mouse draws straight up too" {
  tab = open_phone()
  scroll_to(tab, gates, 300.0)
  ((x, y), before) = (cell(tab, gates, 0, row: 4), scrolled(tab))
  tab.finger_down(gates, x, y)
  tab.finger_move(gates, cell(tab, gates, 8).0, y)
  tab.finger_up()
  expect planned(tab) == "44444444400000000000" and tab.texts(css(".risk strong")) == ["8 of 20"]
  expect scrolled(tab) == before

  second_gate = cell(tab, gates, 9, row: 2)
  tab.finger_down(gates, second_gate.0, second_gate.1)
  expect planned(tab) == "44444444400000000000"
  tab.finger_up()
  expect planned(tab) == "44444444420000000000" and tab.texts(css(".risk strong")) == ["7 of 20"]

  foot = cell(tab, gates, 14)
  tab.point_at(gates, foot.0, foot.1)
  tab.pointer_down()
  tab.point_at(gates, foot.0, -30.0)
  tab.pointer_up()
  expect planned(tab) == "44444444420000600000"
}
