import test_tabs { css, open_tab, wait }
import ./driving { finish, planned }

with test_tabs

test "the keys do what the help says, and a held key commits once" {
  tab = open_tab("/")
  tab.press("4")
  tab.key_down("c")
  tab.key_repeat("c")
  tab.key_up("c")
  tab.press("6")
  tab.press("r")
  wait(1600ms)
  tab.click("How it works")
  expect tab.texts(css(".clock")) == ["Mon 12:00"] and planned(tab).starts_with("460")
}

test "nothing happens behind the help" {
  tab = open_tab("/")
  tab.click("Let it run")
  tab.click("How it works")
  tab.press("c")
  wait(10s)
  tab.click("Back to the dam")
  expect tab.texts(css(".clock")) == ["Mon 00:00"]
}

test "both screens fit a phone" {
  set_time_limit(8m)
  tab = open_tab("/")
  tab.resize(360, 740)
  expect not tab.overflows_horizontally(css("html"))
  finish(tab)
  expect not tab.overflows_horizontally(css("html"))
}

test "the page survives being used at random" {
  set_time_limit(8m)
  open_tab("/").run_random_steps(150)
}
