import test_tabs { BrowserTab, css, open_tab }
import ../driving {
  choose_storm, commit, drawn, figures, finish, gate_rows, go_to, logged, open_window, planned,
  switch, tab_until, warning, warning_row,
}
import ../rules/samples { agnes, bram }

with test_tabs

fn on_show(tab: BrowserTab) -> (Text, List<Text>, List<Int>) {
  (
    planned(tab),
    tab.texts(css(".risk strong, .expected dd, .readout")),
    drawn(tab, ".chart-town .future:first-of-type"),
  )
}

test "each decision is shown with the plan, forecasts and advice of its own time" {
  set_time_limit(8m)
  tab = open_tab("/")
  commit(tab, 8)
  tab.click("Open 1 gate")
  tab.press_in("Gates from Fri 00:00", "end")
  tab.click("Ask the adviser")
  (wednesday, advice) = (on_show(tab), tab.texts(css(".advice p"))[0])
  commit(tab, 3)
  tab.press_in("Gates from Fri 00:00", "home")
  finish(tab)

  // The review opens at the worst decision.
  expect tab.texts(css(".ruling header > *")) == ["Wed 12:00: you opened 0 gates", "Held too much"]

  expect tab.texts(css(".stamp b"))[0] == "✓" and tab.texts(css(".stamp b"))[8] == "▲"
  go_to(tab, 8)
  expect on_show(tab) == wednesday
  expect tab.texts(css(".ruling header > *")) == ["Wed 00:00: you opened 1 gate", "Held too much"]
  expect tab.texts(css(".ruling .yours dt")) == ["1 gate", "No warning then"]
  expect advice.starts_with("Open 6 gates") and tab.has_text(css(".ruling p"), "opened 6 gates")
  expect advice.contains("costs {tab.texts(css(".ruling .total"))[6]} on average")
  expect drawn(tab, ".chart-inflow .measured").size == 121
  expect tab.count(css(".watch[aria-readonly=true]")) == 20

  go_to(tab, 0)
  tab.point_at(css(".charts"), tab.bounding_box(css(".charts")).width * 0.65, 60.0)
  real = drawn(tab, ".chart-inflow .measured")[78]
  expect tab.texts(css(".readout"))[0].ends_with("really {real.with_commas()}")
  expect tab.texts(css(".ruling .grade")) == ["Sound"]
  expect tab.has_text(css(".ruling p"), "yours was as good")
}

test "all twenty decisions are replayed as they were seen, even after a reload" {
  set_time_limit(8m)
  tab = open_tab("/")
  tab.click("Ask the adviser")
  var seen = List<(Text, List<Text>, List<Int>)>(), quotes = List<Text>()
  for watch in 0..20 {
    tab.press("{1 + watch % 6}")
    seen.push(on_show(tab))
    quotes.push(tab.texts(css(".advice p"))[0])
    commit(tab, 1)
  }

  tab.reload()
  finish(tab)
  for watch, quote in quotes {
    go_to(tab, watch)
    expect on_show(tab) == seen[watch]
    expect tab.texts(css(".ruling h2"))
      == ["{words.moment(watch * 6)}: you opened {words.gates(1 + watch % 6)}"]

    // The quote begins "Open 3 gates", or else "Shut every gate".
    advised = quote.words().list()[1].to_int() else 0

    // She never warned, so where that's all that was missing, the bar is under her own gates.
    is_warning_missed = advised == 1 + watch % 6 and quote.contains("Warn the town now.")
    total = tab.texts(css(".ruling .total"))[if is_warning_missed { 7 } else { advised }]
    expect quote.contains("costs {total} on average")
  }
}

test "the damage that's already done is told as of the watch that's shown" {
  set_time_limit(8m)
  costs: List<Text> = ["$15.85M", "$13.23M already done", "$0"]
  tab = open_tab("/")
  commit(tab, 15)
  expect tab.texts(css(".clock")) == ["Thu 18:00"] and tab.texts(css(".expected dd")) == costs

  finish(tab)
  go_to(tab, 15)
  expect tab.texts(css(".expected dd")) == costs
  go_to(tab, 0)
  expect not tab.has_text(css("body"), "already done")
}

// All of the review that the switch must leave alone.
fn record(tab: BrowserTab) -> (List<Text>, List<List<Int>>) {
  lines = ["inflow", "side", "reservoir", "town"].map(name => drawn(tab, ".chart-{name} .measured"))
  (tab.texts(css(".summary, .decisions, .ruling")), lines)
}

test "the switch shows the adviser's plan, and stays on from one decision to the next" {
  set_time_limit(8m)
  tab = open_tab("/")
  expect not tab.is_visible(switch)
  finish(tab)
  go_to(tab, 0)
  names = css(".planner b, .then h2, .risk span")
  expect not tab.is_checked(switch) and figures(tab) == ["18 of 20", "$8.34M", "$0", "$0"]
  expect tab.texts(names) == [
    "What your plan showed then",
    "forecasts flood the town from here on, under your plan",
    "Your gate plan, as it stood",
  ]

  before = record(tab)
  tab.click(switch)
  expect (planned(tab), warning(tab)) == ("44444444420000000000", "Planned for Wed 18:00")
  expect figures(tab) == ["7 of 20", "$1.05M", "$736k", "$70k"]
  expect tab.count(css(".peak.floods")) == 7 and tab.count(css(".chart-town .floods")) == 7
  expect tab.texts(names) == [
    "What the adviser's plan showed then",
    "forecasts flood the town from here on, under the adviser's plan",
    "The adviser's gate plan",
  ]
  expect record(tab) == before

  go_to(tab, 6)
  expect tab.is_checked(switch) and tab.texts(css(".ruling .grade")) == ["Held too much"]
  expect (planned(tab), warning(tab)) == ("00000066663300000000", "Planned for Wed 18:00")
  expect figures(tab) == ["6 of 20", "$642k", "$362k", "$76k"]
  tab.click(switch)
  expect (planned(tab), warning(tab)) == ("0".repeat(20), "No warning planned")
  expect figures(tab)[..2] == ["17 of 20", "$5.85M"]

  go_to(tab, 10)
  expect not tab.is_checked(switch)
  tab.click(switch)
  expect (planned(tab), warning(tab)) == ("00000000006656500000", "Planned for Wed 12:00")
  expect figures(tab)[..2] == ["20 of 20", "$8.69M"]
  expect tab.texts(css(".ruling dt"))[6] == "6 gates, warning"
  expect tab.texts(css(".ruling .track"))[6].starts_with("$8.69M of flooding")
}

fn saves(tab: BrowserTab) -> [Text?; 3] {
  [tab.stored(:session, "drill"), tab.stored(:local, "latest_drill"), tab.stored(:local, "logbook")]
}

test "looking at the adviser's plan changes nothing, and each review opens with the switch off" {
  set_time_limit(8m)
  tab = open_tab("/")
  finish(tab)
  (hers, before, saved) = (on_show(tab), record(tab), saves(tab))
  expect saved.all(it => it is not none) and (saved[2] else "").contains("15747200")

  tab.click(switch)
  advised = on_show(tab)
  for row in [gate_rows, warning_row] {
    width = tab.bounding_box(row).width
    tab.point_at(row, width * 0.52, 10.0)
    tab.pointer_down()
    tab.point_at(row, width * 0.95, 10.0)
    tab.pointer_up()
  }

  tab.hover(css("h1"))
  for key in ["3", "w", "c", "r"] { tab.press(key) }
  expect on_show(tab) == advised and advised != hers and warning(tab) == "Planned for Wed 12:00"
  expect tab.count(css(".cell:enabled, .watch[tabindex]")) == 0
  expect record(tab) == before and saves(tab) == saved

  tab.reload()
  finish(tab)
  expect not tab.is_checked(switch) and on_show(tab) == hers and record(tab) == before

  tab.click(switch)
  tab.click("Choose a storm")
  expect logged(tab, agnes) == "First run $15.75M"
  tab.click("Cancel")
  choose_storm(tab, bram)
  expect (planned(tab), warning(tab)) == ("0".repeat(20), "Pick a watch to warn the town")
  finish(tab)
  expect not tab.is_checked(switch)
}

test "at every decision, the adviser's plan looks as it would have if she had used it" {
  set_time_limit(8m)
  tab = open_tab("/")
  tab.click("Ask the adviser")
  var seen = List<((Text, List<Text>, List<Int>), Text)>()
  for watch in 0..20 {
    tab.click("Use its plan")
    seen.push((on_show(tab), warning(tab)))
    tab.press("{watch % 3}")
    commit(tab, 1)
  }

  finish(tab)
  tab.click(switch)
  for watch, (shown, note) in seen {
    go_to(tab, watch)
    expect on_show(tab) == shown
    expect warning(tab) == note.replace("Pick a watch to warn the town", "No warning planned")
  }
}

test "the adviser's plan keeps a warning that she had given, and the damage that was done" {
  set_time_limit(8m)
  tab = open_tab("/")
  tab.click("Warn on Wed 18:00")
  finish(tab)
  go_to(tab, 15)
  hers = figures(tab)
  tab.click(switch)
  expect (planned(tab), warning(tab)) == ("0".repeat(20), "Given on Wed 18:00")
  expect figures(tab) == hers and hers[1..3] == ["$15.65M", "$13.03M already done"]
}

test "the switch works by pointer, keyboard and touch, and stays put just above the planner" {
  set_time_limit(8m)
  tab = open_window(1_280, 800, has_touch: true)
  finish(tab)
  go_to(tab, 0)
  planner = tab.bounding_box(css(".planner"))
  expect tab.bounding_box(switch).y >= 0.0 and planner.y + planner.height <= 800.0

  // The pointer reads an hour on its way to the switch, but not once it's there.
  tab.hover(css(".chart-side"))
  expect tab.texts(css(".readout"))[2] == "Wed 12:00: 100% full, really 100%"
  tab.click(switch)
  expect tab.texts(css(".readout"))[2].starts_with("Ends: ")
  tab.hover(css(".chart-side"))
  expect tab.texts(css(".readout"))[2] == "Wed 12:00: 62% to 66% full, really 100%"

  go_to(tab, 0)
  expect tab_until(tab, () => tab.is_focused(switch))
  tab.press("space")
  expect not tab.is_checked(switch) and tab.count(css(".planner.advised")) == 0

  for width in [1_280, 390, 360] {
    tab.resize(width, 800)
    var offsets = Set<Int>()
    for is_on in [true, false] {
      tab.tap(switch)
      expect tab.is_checked(switch) == is_on and (tab.count(css(".planner.advised")) == 1) == is_on
      (top, below) = (tab.bounding_box(switch).y, tab.bounding_box(css(".planner")).y)
      expect 0.0 < below - top < 48.0 and not tab.overflows_horizontally(css("html"))
      offsets.add((top - tab.bounding_box(css("h1")).y).round().to_int() else panic("it's finite"))
    }

    expect offsets.size == 1
  }
}
