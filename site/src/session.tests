import json
import random { Rng }
import test_tabs { BrowserTab, css, open_tab }
import ./driving { finish, go_to, planned, warning }
import ./rules/ledger { GatePlan, steady_gates }
import ./rules/samples { agnes, digits }

with test_tabs

fn open_save(save: Progress) -> BrowserTab {
  tab = open_tab("/")
  tab.store(:session, "drill", json.encode(save))
  tab.reload()
  tab
}

test "a save's drawn plan can't change a watch that was committed" {
  var drawn = steady_gates(2)
  drawn[0] = 6
  tab = open_save(Progress { number: agnes, committed: [steady_gates(3)], plan: drawn })
  expect tab.texts(css(".clock")) == ["Mon 06:00"] and tab.texts(css(".account b"))[2] == "3,600"
  expect planned(tab) == "32222222222222222222"
}

test "nor can a later plan, in the replay" {
  set_time_limit(8m)
  committed = [steady_gates(3)] + List.filled(19, steady_gates(2))
  tab = open_save(Progress { number: agnes, committed })
  finish(tab)
  go_to(tab, 1)
  expect planned(tab) == "32222222222222222222"
}

test "a save from before there were warnings opens with none, and one can be placed" {
  openings = "[3{",0".repeat(19)}]"
  tab = open_tab("/")
  tab.store(
    :session,
    "drill",
    `{"number":28,"committed":[` + openings + `],"plan":` + openings + "}",
  )
  tab.reload()
  expect tab.texts(css(".clock")) == ["Mon 06:00"] and tab.texts(css(".account b"))[2] == "3,600"
  expect warning(tab) == "Pick a watch to warn the town" and tab.is_disabled("Warn on Mon 00:00")
  expect tab.count(css(".cell:enabled")) == 19

  tab.click("Warn on Mon 06:00")
  driving.commit(tab, 1)
  tab.reload()
  expect warning(tab) == "Given on Mon 06:00"
}

test "a save can't move a warning that was given, or give one in the past or after a flood" {
  shut = steady_gates(0)
  moved = Progress {
    number: agnes,
    committed: [shut, shut],
    committed_warnings: [0, 1],
    warning: 5,
  }

  expect warning(open_save(moved)) == "Given on Mon 00:00"
  backdated = Progress { ..moved, committed_warnings: [none, 0], warning: 1 }
  expect warning(open_save(backdated)) == "Pick a watch to warn the town"
  flooded = Progress { number: agnes, committed: List.filled(12, shut), warning: 13 }
  expect warning(open_save(flooded)) == "Too late to warn the town"
}

fn any_plan(edit rng: Rng) -> GatePlan {
  var openings = List<Gates>()
  for _ in 0..20 { openings.push(rng.below(7)) }
  openings
}

// No two of its plans need agree about anything.
fn any_save(watches: Int, edit rng: Rng) -> Progress {
  var committed = List<GatePlan>()
  for _ in 0..watches { committed.push(any_plan(edit rng)) }
  Progress { number: agnes, committed, plan: any_plan(edit rng) }
}

// The gates that the save opened before this watch, and then the rest of this plan.
fn expected(save: Progress, watch: Int, plan: GatePlan) -> List<Int> {
  List.filled_by(20, at => if at < watch { save.committed[at][at] } else { plan[at] })
}

test "any save shows the gates that were committed, and keeps the rest of its plan" {
  set_time_limit(8m)
  watches = each(0, 1, 2, 9, 18)
  var rng = random.new(watches)
  save = any_save(watches, edit rng)
  openings = expected(save, watches, save.plan)
  tab = open_save(save)
  expect planned(tab) == digits(openings)

  driving.commit(tab, 1)
  expect planned(tab) == digits(openings)
  expect tab.texts(css(".account b"))[2] == (1_200 * openings[..=watches].sum()).with_commas()
  expect planned(open_tab("/")) == digits(openings)
}

test "the replay of each watch shows the gates that were committed, whatever the save" {
  set_time_limit(8m)
  var rng = random.new(20)
  save = any_save(20, edit rng)
  tab = open_save(save)
  finish(tab)
  for watch, plan in save.committed {
    go_to(tab, watch)
    expect planned(tab) == digits(expected(save, watch, plan))
  }
}

// A save of Cora, in which P stands for a plan that opens five gates in the first two watches.
fn cora_with(commits: Str) -> Text {
  (`{"number":23,` + commits + `,"plan":P,"warning":0}`).replace("P", "[5,5{",0".repeat(18)}]")
}

test "a save that's written out opens, and the next one has the same form" {
  tab = open_tab("/")
  tab.store(:session, "drill", cora_with(`"committed":[P],"committed_warnings":[0]`))
  tab.reload()
  expect tab.texts(css(".storm-name, .clock")) == ["Storm Cora", "Mon 06:00"]
  expect tab.texts(css(".account b"))[4] == "108,600" and warning(tab) == "Given on Mon 00:00"
  expect tab.texts(css(".risk strong, .expected dd")) == ["17 of 20", "$7.51M", "$0", "$36k"]

  driving.commit(tab, 1)
  expect tab.stored(:session, "drill") == cora_with(`"committed":[P,P],"committed_warnings":[0,0]`)
}
