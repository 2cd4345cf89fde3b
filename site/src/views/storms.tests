import test_tabs { css, open_tab, wait }
import ../driving { choose_number, choose_storm, commit, finish, planned }
import ../rules/samples { bram }

with test_tabs

test "a new storm starts afresh, and canceling keeps the old one" {
  tab = open_tab("/")
  tab.click("Open 3 gates")
  commit(tab, 1)
  tab.click("Let it run")
  tab.click("Choose a storm")
  expect tab.is_visible("This ends the drill that you're partway through.")
  wait(10s)
  tab.click("Cancel")
  expect tab.texts(css(".clock")) == ["Mon 06:00"]

  choose_storm(tab, bram)
  expect tab.texts(css(".storm-name, .clock")) == ["Storm Bram", "Mon 00:00"]
  expect planned(tab) == "0".repeat(20)
}

test "a storm's number has to be in range" {
  tab = open_tab("/")
  tab.click("Choose a storm")
  for wrong in ["", "0", "10000", "rain"] {
    tab.type(css("dialog input"), wrong)
    expect tab.is_disabled("Start")
  }

  tab.type(css("dialog input"), "9999")
  tab.click("Start")
  expect tab.texts(css(".storm-name")) == ["Storm 9999"]
}

test "there's a warning before a plan is thrown away, even if none of it is committed" {
  tab = open_tab("/")
  tab.press_in("Gates from Tue 00:00", "end")
  tab.click("Choose a storm")
  expect tab.is_visible("This ends the drill that you're partway through.")
}

test "a new storm can be started while the review is still being written" {
  tab = open_tab("/")
  commit(tab, 20)
  tab.click("Choose a storm")
  expect tab.count(css("progress")) == 1
  tab.click("Surprise me")
  wait(10s)
  expect tab.is_visible("Gates open until Mon 06:00") and tab.count(css(".verdict")) == 0
}

test "a storm that was run by its number joins the list, and a named storm's number has its name" {
  set_time_limit(8m)
  tab = open_tab("/")
  choose_number(tab, 118)
  finish(tab)
  tab.click("Choose a storm")
  expect tab.texts(css(".storm b"))
    == ["Agnes", "Bram", "Cora", "Dev", "Edda", "Finn", "118"].map(name => "Storm {name}")
  expect tab.texts(css(".storm small"))
    == List<Text>.filled(6, "Not run yet") + ["First run $6.88M"]
  expect tab.stored(:local, "logbook")
    == `[{"number":118,"first_cost":6876000,"least_cost":6876000}]`

  tab.type(css("dialog input"), "28")
  tab.click("Start")
  expect tab.texts(css(".storm-name")) == ["Storm Agnes"]
}
