import ../rules/briefing { Briefing }
import ../rules/judgment { judge }
import ../rules/ledger { Ledger, steady_plan }
import ../rules/samples { at_start, burst, finn, forecasts_with, kept_to, warning_at }
import ../rules/schedule { Watch }

// The town has already flooded, so even the best choice has a cost.
fn reasoning_after(rain: Int, gates: Int) -> Text {
  known = Briefing {
    ledger: Ledger().run_until(6, steady_plan(0), burst(0, 1, side: 1_500)),
    forecasts: forecasts_with(20, burst(6, 7, inflow: rain)),
  }

  reasoning(judge(known, steady_plan(gates)))
}

test "a ruling says what the decision added, and in which direction" {
  expect reasoning_after(0, 0) == "That's just what the adviser would have done."
  expect reasoning_after(1_000, 1)
    == "The adviser would have opened 0 gates, but yours was within $40k, which is too close to call."
  expect reasoning_after(0, 1).ends_with("your choice meant $240k more lost water, on average.")
}

// The side river floods the town in hour 70 of this many forecasts.
fn reasoning_on_warning(count: Int, warning: Watch?) -> Text {
  reasoning(judge(at_start(count, burst(70, 71, side: 1_500)), warning_at(warning)))
}

test "a ruling says what the adviser would have done about the warning" {
  same = "That's just what the adviser would have done."
  expect reasoning_on_warning(20, 0) == same
  expect reasoning_on_warning(0, 5) == "{same} It would have planned no warning."
  expect reasoning_on_warning(10, none) == "{same} It would have planned a warning for Wed 12:00."
  expect reasoning_on_warning(20, none)
    == "The adviser would have opened 0 gates and warned the town then, but by these forecasts yours was as good."
  expect reasoning_on_warning(10, 0)
    == "The adviser would have opened 0 gates and planned a warning for Wed 12:00. "
      + "By these forecasts, your choice meant $60k more in false alarms, on average."
}

test "a trade is told in flooding, water and false alarms" {
  expect trade(
    Cost { flood: 900_000, water: 0, false_alarm: 0 },
    Cost { flood: 200_000, water: 300_000, false_alarm: 0 },
  ) == "$700k more flood damage and $300k less lost water"
  expect trade(
    Cost { flood: 5, water: 480_000, false_alarm: 0 },
    Cost { flood: 5, water: 0, false_alarm: 0 },
  ) == "$480k more lost water"
  expect trade(
    Cost { flood: 5, water: 0, false_alarm: 0 },
    Cost { flood: 0, water: 0, false_alarm: 9_000 },
  ) == "$5 more flood damage and $9k less in false alarms"
}

test "a trade of all three costs has one comma and one and" {
  drill = kept_to(finn, warning_at(8), watches: 9)
  expect reasoning(drill.judgment(8)).ends_with(
    "meant $685k more flood damage, $97k less lost water and $22k less in false alarms, on average."
  )
}
