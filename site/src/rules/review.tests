import ./drill { Drill }
import ./judgment { judge }
import ./samples { burst, forecasts_with }

fn review_of_advice(number: Int) -> Review {
  var drill = Drill(number), judgments = List<Judgment>()
  while not drill.is_over() {
    plan = drill.advice().best.plan
    judgments.push(judge(drill.latest_briefing(), plan))
    drill.commit(plan)
  }

  Review(judgments, drill.ledger, drill.ledger)
}

test "following the advice is sound, even when the storm fizzles and the water is lost" {
  set_time_limit(120s)
  review = review_of_advice(22)
  expect (review.sound_count(), review.verdict()) == (20, :unlucky)
  expect review.bill.flood == 0 and review.hindsight.total() == 0
}

test "the same gamble is lucky or costly, as the storm falls" {
  storm = burst(6, 12, inflow: 2_400)
  known = Briefing { ledger: Ledger(), forecasts: forecasts_with(19, storm) }
  judgments: List<Judgment> = [judge(known, steady_plan(1)), judge(known, steady_plan(0))]
  dry = Ledger().run_until(hour_count, steady_plan(0), burst(0, 0))
  expect Review(judgments, dry, dry).verdict() == :lucky

  // The reservoir fills in the third hour, and the last three are each 1,000 ML over the banks.
  wet = Ledger().run_until(hour_count, steady_plan(0), storm)
  review = Review(judgments, wet, wet)
  expect (review.verdict(), review.sound_count(), review.worst_watch()) == (:costly, 1, 1)
  expect (review.untouched.total(), review.hindsight.total()) == (2_200_000, 0)
}
