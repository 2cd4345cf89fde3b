// What's kept in the browser: each tab's drill, and the logbook.
import random { Rng }
import test_tabs { BrowserTab, css, open_tab, wait }
import ./driving { choose_storm, commit, figures, finish, go_to, logged, planned, warning }
import ./rules/dam { Gates }
import ./rules/samples { agnes, bram, digits }

with test_tabs

fn open_save(save: Progress) -> BrowserTab {
  tab = open_tab("/")
  tab.store(:session, "drill", json.encode(save))
  tab.reload()
  tab
}

test "a save's drawn plan can't change a watch that was committed" {
  var drawn = steady_gates(2)
  drawn[0] = 6
  tab = open_save(Progress { number: agnes, committed: [steady_gates(3)], plan: drawn })
  expect tab.texts(css(".clock")) == ["Mon 06:00"] and tab.texts(css(".account b"))[2] == "3,600"
  expect planned(tab) == "32222222222222222222"
}

test "a save's later plan can't change a committed watch in the replay" {
  set_time_limit(8m)
  committed = [steady_gates(3)] + List.filled(19, steady_gates(2))
  tab = open_save(Progress { number: agnes, committed })
  finish(tab)
  go_to(tab, 1)
  expect planned(tab) == "32222222222222222222"
}

test "a save from before there were warnings opens with none, and one can be placed" {
  openings = "[3{",0".repeat(19)}]"
  tab = open_tab("/")
  tab.store(
    :session,
    "drill",
    `{"number":28,"committed":[` + openings + `],"plan":` + openings + "}",
  )
  tab.reload()
  expect tab.texts(css(".clock")) == ["Mon 06:00"] and tab.texts(css(".account b"))[2] == "3,600"
  expect warning(tab) == "Pick a watch to warn the town" and tab.is_disabled("Warn on Mon 00:00")
  expect tab.count(css(".cell:enabled")) == 19

  tab.click("Warn on Mon 06:00")
  commit(tab, 1)
  tab.reload()
  expect warning(tab) == "Given on Mon 06:00"
}

test "a save can't move a warning that was given, or give one in the past or after a flood" {
  shut = steady_gates(0)
  moved = Progress {
    number: agnes,
    committed: [shut, shut],
    committed_warnings: [0, 1],
    warning: 5,
  }

  expect warning(open_save(moved)) == "Given on Mon 00:00"
  backdated = Progress { ..moved, committed_warnings: [none, 0], warning: 1 }
  expect warning(open_save(backdated)) == "Pick a watch to warn the town"
  flooded = Progress { number: agnes, committed: List.filled(12, shut), warning: 13 }
  expect warning(open_save(flooded)) == "Too late to warn the town"
}

fn any_plan(edit rng: Rng) -> GatePlan {
  var openings = List<Gates>()
  for _ in 0..20 { openings.push(rng.below(7)) }
  openings
}

// No two of its plans need agree about anything.
fn any_save(watches: Int, edit rng: Rng) -> Progress {
  var committed = List<GatePlan>()
  for _ in 0..watches { committed.push(any_plan(edit rng)) }
  Progress { number: agnes, committed, plan: any_plan(edit rng) }
}

// The gates that the save opened before this watch, and then the rest of this plan.
fn expected(save: Progress, watch: Int, plan: GatePlan) -> List<Int> {
  List.filled_by(20, at => if at < watch { save.committed[at][at] } else { plan[at] })
}

test "any save shows the gates that were committed, and keeps the rest of its plan" {
  set_time_limit(8m)
  watches = each(0, 1, 2, 9, 18)
  var rng = random.new(watches)
  save = any_save(watches, edit rng)
  openings = expected(save, watches, save.plan)
  tab = open_save(save)
  expect planned(tab) == digits(openings)

  commit(tab, 1)
  expect planned(tab) == digits(openings)
  expect tab.texts(css(".account b"))[2] == (1_200 * openings[..=watches].sum()).with_commas()
  expect planned(open_tab("/")) == digits(openings)
}

test "the replay of each watch shows the gates that were committed, whatever the save" {
  set_time_limit(8m)
  var rng = random.new(20)
  save = any_save(20, edit rng)
  tab = open_save(save)
  finish(tab)
  for watch, plan in save.committed {
    go_to(tab, watch)
    expect planned(tab) == digits(expected(save, watch, plan))
  }
}

// A save of Cora, in which P stands for a plan that opens five gates in the first two watches.
fn cora_with(commits: Str) -> Text {
  (`{"number":23,` + commits + `,"plan":P,"warning":0}`).replace("P", "[5,5{",0".repeat(18)}]")
}

test "a save that's written out opens, and the next one has the same form" {
  tab = open_tab("/")
  tab.store(:session, "drill", cora_with(`"committed":[P],"committed_warnings":[0]`))
  tab.reload()
  expect tab.texts(css(".storm-name, .clock")) == ["Storm Cora", "Mon 06:00"]
  expect tab.texts(css(".account b"))[4] == "108,600" and warning(tab) == "Given on Mon 00:00"
  expect figures(tab) == ["17 of 20", "$7.51M", "$0", "$36k"]

  commit(tab, 1)
  expect tab.stored(:session, "drill") == cora_with(`"committed":[P,P],"committed_warnings":[0,0]`)
}

test "a damaged save gives a fresh drill" {
  tab = open_tab("/")
  commit(tab, 1)
  tab.store(:session, "drill", `{"number":22,"committed":[[9]]}`)
  tab.reload()
  expect tab.texts(css(".storm-name, .clock")) == ["Storm Agnes", "Mon 00:00"]

  tab.store(:session, "drill", `{"number":22,"warning":20}`)
  tab.reload()
  expect tab.texts(css(".storm-name, .clock")) == ["Storm Agnes", "Mon 00:00"]

  tab.store(:local, "latest_drill", `{"number":0}`)
  expect open_tab("/").texts(css(".storm-name, .clock")) == ["Storm Agnes", "Mon 00:00"]
}

test "a reload brings back the drill and its plan, and another tab has its own" {
  tab = open_tab("/")
  tab.click("Choose a storm")
  tab.click("Surprise me")
  tab.click("Open 5 gates")
  commit(tab, 2)
  tab.click("Open 2 gates")
  before = tab.screen()
  commit(open_tab("/"), 1)
  tab.reload()
  expect tab.screen() == before and planned(tab).starts_with("502")
}

test "choosing a storm is saved at once, and so is a commit" {
  tab = open_tab("/")
  choose_storm(tab, bram)
  tab.reload()
  expect tab.texts(css(".storm-name, .clock")) == ["Storm Bram", "Mon 00:00"]
  commit(tab, 1)
  tab.reload()
  expect tab.texts(css(".storm-name, .clock")) == ["Storm Bram", "Mon 06:00"]
}

test "a drill survives the closing of its tab" {
  tab = open_tab("/")
  tab.click("Open 3 gates")
  commit(tab, 5)
  tab.close()
  reopened = open_tab("/")
  expect reopened.texts(css(".clock")) == ["Tue 06:00"] and planned(reopened).starts_with("30")
}

test "a new tab takes up the latest drill, and then each tab keeps its own" {
  first = open_tab("/")
  commit(first, 2)
  second = open_tab("/")
  commit(first, 2)
  second.reload()
  expect second.texts(css(".clock")) == ["Mon 12:00"]

  commit(second, 1)
  first.reload()
  expect first.texts(css(".clock")) == ["Tue 00:00"]
  expect open_tab("/").texts(css(".clock")) == ["Mon 18:00"]
}

type Work = idle | open_gates | plan_ahead | warn | use_advice | commit_watch | run_clock

fn carry_out(tab: BrowserTab, work: Work) {
  match work {
    :idle => {}
    :open_gates => tab.click("Open 2 gates")
    :plan_ahead => tab.press_in("Gates from Fri 18:00", "up")
    :warn => tab.press("w")
    :use_advice => {
      for label in ["Ask the adviser", "Use its plan", "Ask the adviser"] { tab.click(label) }
    }
    :commit_watch => commit(tab, 1)
    :run_clock => {
      tab.press("r")
      wait(1600ms)
    }
  }
}

test "any work gets a warning before it's replaced, and comes back after any way of leaving" {
  set_time_limit(8m)
  tab = open_tab("/")
  fresh = tab.screen()
  for _ in 0..2 { carry_out(tab, Work.all[each(0..Work.all.size)]) }
  tab.click("Choose a storm")
  is_warned = tab.is_visible("This ends the drill that you're partway through.")
  tab.click("Cancel")
  wait(1m)
  left = tab.screen()
  expect is_warned == (left != fresh)

  tab.reload()
  expect tab.screen() == left
  tab.close()
  expect open_tab("/").screen() == left
}

test "the logbook keeps a storm's first cost and its least" {
  set_time_limit(8m)
  tab = open_tab("/")
  var bills = List<Text>()
  for opening in ["Open 0 gates", "Open 6 gates"] {
    tab.click(opening)
    finish(tab)
    bills.push(tab.texts(css(".summary .total"))[0])
    choose_storm(tab, agnes)
  }

  other = open_tab("/")
  other.click("Choose a storm")
  expect logged(other, agnes) == "First run {bills[0]}, best {bills[1]}"
  expect logged(other, bram) == "Not run yet"
}

test "the logbook counts lost water, and a worse run doesn't replace the best" {
  set_time_limit(8m)
  tab = open_tab("/")
  var bills = List<Text>()
  for closing in ["Open 4 gates", "Open 6 gates"] {
    commit(tab, 18)
    tab.click("Open 6 gates")
    commit(tab, 1)
    tab.click(closing)
    finish(tab)
    expect not tab.has_text(css(".summary .yours .track"), " $0 of summer water")
    bills.push(tab.texts(css(".summary .total"))[0])
    choose_storm(tab, agnes)
  }

  tab.click("Choose a storm")
  expect bills[0] != bills[1] and logged(tab, agnes) == "First run {bills[0]}"
}
