import test_tabs { BrowserTab, css, open_tab, wait }
import ../driving { choose_number, choose_storm, commit, finish, logged, planned }
import ../rules/samples { agnes, bram }

with test_tabs

test "a new storm starts afresh, and canceling keeps the old one" {
  tab = open_tab("/")
  tab.click("Open 3 gates")
  commit(tab, 1)
  tab.click("Let it run")
  tab.click("Choose a storm")
  expect tab.is_visible("This ends the drill that you're partway through.")
  wait(10s)
  tab.click("Cancel")
  expect tab.texts(css(".clock")) == ["Mon 06:00"]

  choose_storm(tab, bram)
  expect tab.texts(css(".storm-name, .clock")) == ["Storm Bram", "Mon 00:00"]
  expect planned(tab) == "0".repeat(20)
}

test "a storm's number has to be in range" {
  tab = open_tab("/")
  tab.click("Choose a storm")
  for wrong in ["", "0", "10000", "rain"] {
    tab.type(css("dialog input"), wrong)
    expect tab.is_disabled("Start")
  }

  tab.type(css("dialog input"), "9999")
  tab.click("Start")
  expect tab.texts(css(".storm-name")) == ["Storm 9999"]
}

test "a reload brings back the drill and its plan, and another tab has its own" {
  tab = open_tab("/")
  tab.click("Choose a storm")
  tab.click("Surprise me")
  tab.click("Open 5 gates")
  commit(tab, 2)
  tab.click("Open 2 gates")
  before = tab.screen()
  commit(open_tab("/"), 1)
  tab.reload()
  expect tab.screen() == before and planned(tab).starts_with("502")
}

test "choosing a storm is saved at once, and so is a commit" {
  tab = open_tab("/")
  choose_storm(tab, bram)
  tab.reload()
  expect tab.texts(css(".storm-name, .clock")) == ["Storm Bram", "Mon 00:00"]
  commit(tab, 1)
  tab.reload()
  expect tab.texts(css(".storm-name, .clock")) == ["Storm Bram", "Mon 06:00"]
}

test "there's a warning before a plan is thrown away, even if none of it is committed" {
  tab = open_tab("/")
  tab.press_in("Gates from Tue 00:00", "end")
  tab.click("Choose a storm")
  expect tab.is_visible("This ends the drill that you're partway through.")
}

test "a drill survives the closing of its tab" {
  tab = open_tab("/")
  tab.click("Open 3 gates")
  commit(tab, 5)
  tab.close()
  reopened = open_tab("/")
  expect reopened.texts(css(".clock")) == ["Tue 06:00"] and planned(reopened).starts_with("30")
}

test "a new tab takes up the latest drill, and then each tab keeps its own" {
  first = open_tab("/")
  commit(first, 2)
  second = open_tab("/")
  commit(first, 2)
  second.reload()
  expect second.texts(css(".clock")) == ["Mon 12:00"]

  commit(second, 1)
  first.reload()
  expect first.texts(css(".clock")) == ["Tue 00:00"]
  expect open_tab("/").texts(css(".clock")) == ["Mon 18:00"]
}

type Work = idle | open_gates | plan_ahead | warn | use_advice | commit_watch | run_clock

fn carry_out(tab: BrowserTab, work: Work) {
  match work {
    :idle => {}
    :open_gates => tab.click("Open 2 gates")
    :plan_ahead => tab.press_in("Gates from Fri 18:00", "up")
    :warn => tab.press("w")
    :use_advice => {
      for label in ["Ask the adviser", "Use its plan", "Ask the adviser"] { tab.click(label) }
    }
    :commit_watch => commit(tab, 1)
    :run_clock => {
      tab.press("r")
      wait(1600ms)
    }
  }
}

test "any work gets a warning before it's replaced, and comes back after any way of leaving" {
  set_time_limit(8m)
  tab = open_tab("/")
  fresh = tab.screen()
  for _ in 0..2 { carry_out(tab, Work.all[each(0..Work.all.size)]) }
  tab.click("Choose a storm")
  is_warned = tab.is_visible("This ends the drill that you're partway through.")
  tab.click("Cancel")
  wait(1m)
  left = tab.screen()
  expect is_warned == (left != fresh)

  tab.reload()
  expect tab.screen() == left
  tab.close()
  expect open_tab("/").screen() == left
}

test "a damaged save gives a fresh drill" {
  tab = open_tab("/")
  commit(tab, 1)
  tab.store(:session, "drill", `{"number":22,"committed":[[9]]}`)
  tab.reload()
  expect tab.texts(css(".storm-name, .clock")) == ["Storm Agnes", "Mon 00:00"]

  tab.store(:session, "drill", `{"number":22,"warning":20}`)
  tab.reload()
  expect tab.texts(css(".storm-name, .clock")) == ["Storm Agnes", "Mon 00:00"]

  tab.store(:local, "latest_drill", `{"number":0}`)
  expect open_tab("/").texts(css(".storm-name, .clock")) == ["Storm Agnes", "Mon 00:00"]
}

test "the logbook keeps a storm's first cost and its least" {
  set_time_limit(8m)
  tab = open_tab("/")
  var bills = List<Text>()
  for opening in ["Open 0 gates", "Open 6 gates"] {
    tab.click(opening)
    finish(tab)
    bills.push(tab.texts(css(".summary .total"))[0])
    choose_storm(tab, agnes)
  }

  other = open_tab("/")
  other.click("Choose a storm")
  expect logged(other, agnes) == "First run {bills[0]}, best {bills[1]}"
  expect logged(other, bram) == "Not run yet"
}

test "the logbook counts lost water, and a worse run doesn't replace the best" {
  set_time_limit(8m)
  tab = open_tab("/")
  var bills = List<Text>()
  for closing in ["Open 4 gates", "Open 6 gates"] {
    commit(tab, 18)
    tab.click("Open 6 gates")
    commit(tab, 1)
    tab.click(closing)
    finish(tab)
    expect not tab.has_text(css(".summary .yours .track"), " $0 of summer water")
    bills.push(tab.texts(css(".summary .total"))[0])
    choose_storm(tab, agnes)
  }

  tab.click("Choose a storm")
  expect bills[0] != bills[1] and logged(tab, agnes) == "First run {bills[0]}"
}

test "a new storm can be started while the review is still being written" {
  tab = open_tab("/")
  commit(tab, 20)
  tab.click("Choose a storm")
  expect tab.count(css("progress")) == 1
  tab.click("Surprise me")
  wait(10s)
  expect tab.is_visible("Gates open until Mon 06:00") and tab.count(css(".verdict")) == 0
}

test "a storm that was run by its number joins the list, and a named storm's number has its name" {
  set_time_limit(8m)
  tab = open_tab("/")
  choose_number(tab, 118)
  finish(tab)
  tab.click("Choose a storm")
  expect tab.texts(css(".storm b"))
    == ["Agnes", "Bram", "Cora", "Dev", "Edda", "Finn", "118"].map(name => "Storm {name}")
  expect tab.texts(css(".storm small"))
    == List<Text>.filled(6, "Not run yet") + ["First run $6.88M"]
  expect tab.stored(:local, "logbook")
    == `[{"number":118,"first_cost":6876000,"least_cost":6876000}]`

  tab.type(css("dialog input"), "28")
  tab.click("Start")
  expect tab.texts(css(".storm-name")) == ["Storm Agnes"]
}
