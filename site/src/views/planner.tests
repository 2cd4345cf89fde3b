import test_tabs { open_tab }
import ../driving { commit, drawn, gate_rows, planned, point }

with test_tabs

test "a stroke sets every watch that it crosses, until it's let go" {
  tab = open_tab("/")
  point(tab, gate_rows, 1, gates: 2)
  tab.pointer_down()
  point(tab, gate_rows, 5, gates: 2)
  point(tab, gate_rows, 5, gates: 6)
  tab.pointer_up()
  point(tab, gate_rows, 9, gates: 3)
  expect planned(tab) == "02222600000000000000"
}

test "a stroke can't change a watch that has been committed" {
  tab = open_tab("/")
  commit(tab, 2)
  point(tab, gate_rows, 3, gates: 4)
  tab.pointer_down()
  point(tab, gate_rows, 0, gates: 4)
  tab.pointer_up()
  expect planned(tab) == "00440000000000000000"
}

test "the keys set a watch, and the projections follow" {
  tab = open_tab("/")
  for key in ["end", "up", "down"] { tab.press_in("Gates from Mon 06:00", key) }
  tab.press_in("Gates from Mon 12:00", "down")
  expect planned(tab) == "05000000000000000000"
  expect drawn(tab, ".chart-town .future:first-of-type")[6..=13]
    == [60, 1_060, 1_060, 1_060, 1_060, 1_060, 1_060, 60]
  expect drawn(tab, ".chart-reservoir .future:first-of-type")[12] == 114_000 + 1_200 - 6_000
}

test "right and left set a watch too, and the hint shows just while every gate is shut" {
  (tab, hint) = (open_tab("/"), "Drag across here to plan your releases")
  tab.focus("Gates from Mon 06:00")
  for key in ["right", "right", "right", "left"] { tab.press(key) }
  expect planned(tab) == "02000000000000000000" and not tab.is_visible(hint)
  tab.press("home")
  expect planned(tab) == "00000000000000000000" and tab.is_visible(hint)
}
