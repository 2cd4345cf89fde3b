import test_tabs { css, open_tab }
import ../driving { cell, commit, finish, go_to, planned, point, tab_until, warning, warning_row }

with test_tabs

test "a click places the warning, moves it and removes it, and leaves the gates alone" {
  tab = open_tab("/")
  tab.click("Warn on Wed 00:00")
  expect warning(tab) == "Planned for Wed 00:00"
    and tab.texts(css(".expected dd")) == ["$7.90M", "$0", "$14k"]
  tab.click("Warn on Wed 12:00")
  tab.reload()
  expect warning(tab) == "Planned for Wed 12:00"
    and tab.texts(css(".expected dd")) == ["$8.07M", "$0", "$12k"]
  expect warning(open_tab("/")) == "Planned for Wed 12:00"
  expect tab.count(css(".cell[aria-pressed=true]")) == 1
  expect tab.texts(css(".risk strong")) == ["18 of 20"] and planned(tab) == "0".repeat(20)
  tab.click("Warn on Wed 12:00")
  expect warning(tab) == "Pick a watch to warn the town"
  expect tab.texts(css(".expected dd")) == ["$8.34M", "$0", "$0"]
}

test "W brings a later warning forward to this watch" {
  tab = open_tab("/")
  tab.click("Warn on Wed 00:00")
  expect tab.attribute("Warn the town now", "aria-pressed") == "false"
  tab.press("w")
  expect warning(tab) == "Planned for Mon 00:00"
}

test "the keyboard places, moves and removes the warning, among the uncommitted watches" {
  tab = open_tab("/")
  commit(tab, 2)
  expect tab_until(tab, () => tab.is_focused("Warn on Mon 12:00"))
  for (key, time) in [
    ("enter", "Mon 12:00"),
    ("left", "Mon 12:00"),
    ("right", "Mon 18:00"),
    ("end", "Fri 18:00"),
    ("right", "Fri 18:00"),
    ("left", "Fri 12:00"),
    ("home", "Mon 12:00"),
  ] {
    tab.press(key)
    expect warning(tab) == "Planned for {time}" and tab.is_focused("Warn on {time}")
  }

  tab.press("space")
  expect warning(tab) == "Pick a watch to warn the town"
}

test "the pointer drags the warning, but not into the past" {
  tab = open_tab("/")
  commit(tab, 2)
  for (from, to, time) in [(4, 9, "Wed 06:00"), (9, 0, "Mon 12:00")] {
    point(tab, warning_row, from)
    tab.pointer_down()
    point(tab, warning_row, to)
    tab.pointer_up()
    point(tab, warning_row, 15)
    expect warning(tab) == "Planned for {time}"
  }
}

test "a warning that has been given is fixed" {
  tab = open_tab("/")
  tab.click("Warn on Mon 06:00")
  commit(tab, 1)
  expect warning(tab) == "Planned for Mon 06:00" and tab.count(css(".cell:disabled")) == 1
  commit(tab, 1)
  expect warning(tab) == "Given on Mon 06:00" and tab.count(css(".cell:disabled")) == 20
}

test "a flood drops a planned warning, and none can be placed after it" {
  tab = open_tab("/")
  tab.click("Warn on Thu 06:00")
  commit(tab, 11)
  expect warning(tab) == "Planned for Thu 06:00"
  commit(tab, 1)
  expect tab.texts(css(".clock")) == ["Thu 00:00"] and warning(tab) == "Too late to warn the town"
  commit(tab, 3)
  tab.press("w")
  expect warning(tab) == "Too late to warn the town" and tab.count(css(".cell:disabled")) == 20
  expect tab.is_disabled("Warn the town now") and tab.is_visible("$13.23M already done")
}

test "the replay shows the warning as it stood in each watch, even after a reload" {
  set_time_limit(8m)
  tab = open_tab("/")
  commit(tab, 1)
  for time in ["Fri 00:00", "Mon 18:00"] {
    tab.click("Warn on {time}")
    commit(tab, 1)
  }

  commit(tab, 17)
  tab.reload()
  finish(tab)
  for watch, note in [
    "No warning planned",
    "Planned for Fri 00:00",
    "Planned for Mon 18:00",
    "Planned for Mon 18:00",
    "Given on Mon 18:00",
  ] {
    go_to(tab, watch)
    expect warning(tab) == note and tab.count(css(".cell:disabled")) == 20
  }
}

test "a press on a committed watch places nothing" {
  tab = open_tab("/")
  commit(tab, 2)
  (x, y) = cell(tab, warning_row, 0)
  tab.point_at(warning_row, x, y)
  tab.pointer_down()
  tab.point_at(warning_row, x + 2.0, y)
  tab.pointer_up()
  expect warning(tab) == "Pick a watch to warn the town"
}

test "a press ends when it's let go, even if its watch was committed meanwhile" {
  tab = open_tab("/")
  (x, y) = cell(tab, warning_row, 0)
  tab.point_at(warning_row, x, y)
  tab.pointer_down()
  tab.press("c")
  tab.point_at(warning_row, x + 2.0, y)
  tab.pointer_up()
  for watch in [5, 6] { point(tab, warning_row, watch) }
  expect tab.texts(css(".clock")) == ["Mon 06:00"]
  expect warning(tab) == "Pick a watch to warn the town"
}

test "the keys still work once the control that has the focus is fixed" {
  tab = open_tab("/")
  tab.resize(1_280, 800)
  tab.click(each("Warn the town now", "Warn on Mon 00:00"))
  expect not tab.overflows_horizontally(css("html"))
  for _ in 0..3 { tab.press("c") }
  expect tab.texts(css(".clock")) == ["Mon 18:00"] and warning(tab) == "Given on Mon 00:00"
}

test "up and down leave the warning where it is" {
  tab = open_tab("/")
  tab.click("Warn on Tue 00:00")
  for key in ["up", "down"] {
    tab.press_in("Warn on Tue 00:00", key)
    expect warning(tab) == "Planned for Tue 00:00"
  }
}

test "a drag that comes back to where it began leaves the warning, and a click then removes it" {
  tab = open_tab("/")
  tab.click("Warn on Tue 00:00")
  point(tab, warning_row, 4)
  tab.pointer_down()
  point(tab, warning_row, 8)
  expect warning(tab) == "Planned for Wed 00:00"
  point(tab, warning_row, 4)
  tab.pointer_up()
  expect warning(tab) == "Planned for Tue 00:00"
  tab.click("Warn on Tue 00:00")
  expect warning(tab) == "Pick a watch to warn the town"
}
