import test_tabs { BrowserTab, css, open_tab, wait }
import ./driving { finish, planned, tab_until, tooltip }

with test_tabs

test "the keys do what the help says, and a held key commits once" {
  tab = open_tab("/")
  tab.press("4")
  tab.key_down("c")
  tab.key_repeat("c")
  tab.key_up("c")
  tab.press("6")
  tab.press("r")
  wait(1600ms)
  tab.click("How it works")
  expect tab.texts(css(".clock")) == ["Mon 12:00"] and planned(tab).starts_with("460")
}

test "the help gives the warning's prices" {
  tab = open_tab("/")
  tab.click("How it works")
  expect tab.has_text(css(".help"), "each hour of notice, up to 10, takes $50k off")
  expect tab.has_text(css(".help"), "costs $2,000 for each hour from the warning to the end")
}

test "the help tells of the replay's switch" {
  tab = open_tab("/")
  tab.click("How it works")
  expect tab.has_text(css(".help"), "Show the adviser's plan")
}

test "nothing happens behind the help" {
  tab = open_tab("/")
  tab.click("Let it run")
  tab.click("How it works")
  tab.press("w")
  tab.press("c")
  wait(10s)
  tab.click("Back to the dam")
  expect tab.attribute("Warn the town now", "aria-pressed") == "false"
  expect tab.texts(css(".clock")) == ["Mon 00:00"]
}

fn check_keyboard_sees_all(tab: BrowserTab) {
  // One round of Tab shows every tooltip.
  var tips = 0
  tab.focus("How it works")
  loop {
    tab.press("tab")
    if tab.is_focused("How it works") { break }
    if tab.count(css("[data-tip]:focus")) == 1 {
      expect tab.attribute(css(":focus"), "data-tip") == tooltip(tab)
      tips += 1
    }
  }

  expect tips == tab.count(css("[data-tip]"))

  // The arrow keys give the readings that the pointer does, from the first hour to the last.
  width = tab.bounding_box(css(".charts")).width
  var pointed = List<List<Text>>()
  for hour in 1..=120 by 7 {
    tab.point_at(css(".charts"), width * F64(hour) / 120.0 - 1.0, 60.0)
    pointed.push(tab.texts(css(".readout")))
  }

  tab.hover(css("h1"))
  at_rest = tab.texts(css(".readout"))
  expect tab_until(tab, () => tab.texts(css(".readout")) != at_rest)
  tab.press("home")
  for readings in pointed {
    expect tab.texts(css(".readout")) == readings
    for _ in 0..7 { tab.press("right") }
  }
}

test "on both screens, the keyboard shows whatever the pointer does" {
  set_time_limit(8m)
  tab = open_tab("/")
  check_keyboard_sees_all(tab)
  finish(tab)
  check_keyboard_sees_all(tab)
}

test "the page survives being used at random" {
  set_time_limit(8m)
  open_tab("/").run_random_steps(150)
}
