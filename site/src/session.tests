import json
import test_tabs { BrowserTab, css, open_tab }
import ./driving { finish, planned }

with test_tabs

fn open_save(save: Progress) -> BrowserTab {
  tab = open_tab("/")
  tab.store(:session, "drill", json.encode(save))
  tab.reload()
  tab
}

test "a save's drawn plan can't change a watch that was committed" {
  var drawn = steady_plan(2)
  drawn[0] = 6
  tab = open_save(Progress { number: 28, committed: [steady_plan(3)], plan: drawn })
  expect tab.texts(css(".clock")) == ["Mon 06:00"] and tab.texts(css(".account b"))[2] == "3,600"
  expect planned(tab) == "32222222222222222222"
}

test "nor can a later plan, in the replay" {
  set_time_limit(8m)
  committed = [steady_plan(3)] + List.filled(19, steady_plan(2))
  tab = open_save(Progress { number: 28, committed })
  finish(tab)
  tab.click(css("[role=tab]:nth-child(2)"))
  expect planned(tab) == "32222222222222222222"
}
