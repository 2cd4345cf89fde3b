import json
import random { Rng }
import test_tabs { BrowserTab, css, open_tab }
import ./driving { finish, planned }
import ./rules/ledger { GatePlan, steady_gates }

with test_tabs

fn open_save(save: Progress) -> BrowserTab {
  tab = open_tab("/")
  tab.store(:session, "drill", json.encode(save))
  tab.reload()
  tab
}

test "a save's drawn plan can't change a watch that was committed" {
  var drawn = steady_gates(2)
  drawn[0] = 6
  tab = open_save(Progress { number: 28, committed: [steady_gates(3)], plan: drawn })
  expect tab.texts(css(".clock")) == ["Mon 06:00"] and tab.texts(css(".account b"))[2] == "3,600"
  expect planned(tab) == "32222222222222222222"
}

test "nor can a later plan, in the replay" {
  set_time_limit(8m)
  committed = [steady_gates(3)] + List.filled(19, steady_gates(2))
  tab = open_save(Progress { number: 28, committed })
  finish(tab)
  tab.click(css("[role=tab]:nth-child(2)"))
  expect planned(tab) == "32222222222222222222"
}

fn any_plan(edit rng: Rng) -> GatePlan {
  var gates = List<Gates>()
  for _ in 0..20 { gates.push(rng.below(7)) }
  gates
}

// No two of its plans need agree about anything.
fn any_save(watches: Int, edit rng: Rng) -> Progress {
  var committed = List<GatePlan>()
  for _ in 0..watches { committed.push(any_plan(edit rng)) }
  Progress { number: 28, committed, plan: any_plan(edit rng) }
}

// The gates that the save opened before this watch, and then the rest of this plan.
fn expected(save: Progress, watch: Int, plan: GatePlan) -> List<Int> {
  List.filled_by(20, at => if at < watch { save.committed[at][at] } else { plan[at] })
}

fn digits(gates: [Int]) -> Text { gates.map(it => "{it}").join("") }

test "any save shows the gates that were committed, and keeps the rest of its plan" {
  set_time_limit(8m)
  watches = each(0, 1, 2, 9, 18)
  var rng = random.new(watches)
  save = any_save(watches, edit rng)
  gates = expected(save, watches, save.plan)
  tab = open_save(save)
  expect planned(tab) == digits(gates)

  driving.commit(tab, 1)
  expect planned(tab) == digits(gates)
  expect tab.texts(css(".account b"))[2] == (1_200 * gates[..=watches].sum()).with_commas()
  expect planned(open_tab("/")) == digits(gates)
}

test "the replay of each watch shows the gates that were committed, whatever the save" {
  set_time_limit(8m)
  var rng = random.new(20)
  save = any_save(20, edit rng)
  tab = open_save(save)
  finish(tab)
  for watch, plan in save.committed {
    tab.click(css("[role=tab]:nth-child({watch + 1})"))
    expect planned(tab) == digits(expected(save, watch, plan))
  }
}
