import ../words
import ./drill { Drill }
import ./judgment { judge }
import ./samples {
  agnes, as_advised, at_start, bram, burst, edda, finn, kept_to, played, warning_at,
}

fn review_of(drill: Drill) -> Review {
  Review(List.filled_by(20, watch => drill.judgment(watch)), drill.ledger, drill.ledger)
}

test "following the advice is sound, even when the storm fizzles and the water is lost" {
  set_time_limit(8m)
  review = review_of(as_advised(bram))
  expect (review.sound_count(), review.verdict()) == (20, :unlucky)
  expect review.bill.flood == 0 and review.hindsight.total() == 0
}

// The sound decisions, what the others added, the bill and the headline.
fn summary(review: Review) -> (Int, Text, Int, Text) {
  (
    review.sound_count(),
    words.dollars(review.regret()),
    review.bill.total(),
    review.verdict().headline,
  )
}

test "in Agnes, one slip from the advice floods the town, and isn't called hard luck" {
  set_time_limit(8m)

  // The adviser warns on Wed 12:00, which is a false alarm if its gates are followed.
  expect summary(review_of(as_advised(agnes)))
    == (20, "$0", 120_000, "Sound calls, and they paid off")
  slipping = played(agnes, drill => {
    var plan = drill.advice().best.plan
    if words.moment(drill.ledger.hours.size) == "Wed 18:00" {
      plan.openings[drill.watches_committed()] = 2
    }

    plan
  })

  slipped = review_of(slipping)
  expect slipped.bill.flood == 1_000_000 - 10 * 50_000 + 28 * 400
  expect summary(slipped) == (19, "$100k", 511_200, "Room to improve, and it ended badly")
}

test "one marked-down call isn't praised, however the drill ends" {
  set_time_limit(8m)
  expect summary(review_of(kept_to(174, steady_plan(2))))
    == (19, "$479k", 478_800, "Room to improve, and it ended well")
  expect summary(review_of(kept_to(118, steady_plan(2))))
    == (19, "$446k", 1_044_800, "Room to improve, and it ended badly")
}

test "leaving the gates shut is lucky in Finn, and costly in Agnes" {
  set_time_limit(8m)
  expect review_of(kept_to(finn, steady_plan(0))).verdict().headline == "You got away with it"
  expect review_of(kept_to(agnes, steady_plan(0))).verdict().headline
    == "Costly calls, and it showed"
}

test "a flood that couldn't be helped changes no headline" {
  set_time_limit(8m)
  expect review_of(as_advised(edda)).verdict().headline == "Sound calls, and hard luck"
  expect review_of(kept_to(edda, steady_plan(0))).verdict().headline
    == "Costly calls, and it showed"
}

test "the same gamble is lucky or costly, as the storm falls" {
  storm = burst(6, 12, inflow: 2_400)
  known = at_start(19, storm)
  judgments: List<Judgment> = [judge(known, steady_plan(1)), judge(known, steady_plan(0))]
  dry = Ledger().run_until(hour_count, steady_plan(0), burst(0, 0))
  expect Review(judgments, dry, dry).verdict() == :lucky

  // The reservoir fills in the third hour, and the last three are each 1,000 ML over the banks.
  wet = Ledger().run_until(hour_count, steady_plan(0), storm)
  review = Review(judgments, wet, wet)
  expect (review.verdict(), review.sound_count(), review.worst_watch()) == (:costly, 1, 1)
  expect (review.untouched.total(), review.hindsight.total()) == (2_200_000, 0)
}

// Opens some gates for the first watch, in which this much rain falls.
fn release(gates: Int, rain: Int) -> (Judgment, Ledger) {
  weather = burst(0, 1, inflow: rain)
  var plan = steady_plan(0)
  plan.openings[0] = gates
  known = at_start(20, weather)
  (judge(known, plan), Ledger().run_until(hour_count, plan, weather))
}

test "each half of the verdict allows $500,000, and not a megaliter more" {
  // Three gates pass 3,600 ML, so these lose 2,500 and 2,501.
  ((fair_call, fair_end), (poor_call, poor_end)) = (release(3, 1_100), release(3, 1_099))
  expect Review([fair_call], fair_end, poor_end).verdict() == :scraped
  expect Review([fair_call], poor_end, fair_end).verdict() == :stung
  expect Review([poor_call], fair_end, poor_end).verdict() == :lucky
  expect Review([poor_call], poor_end, fair_end).verdict() == :costly

  sound_call = release(0, 0).0
  expect Review([sound_call], fair_end, poor_end).verdict() == :earned
  expect Review([sound_call], poor_end, fair_end).verdict() == :unlucky

  // No price comes to a single dollar, so this one is added by hand.
  var dearer_call = fair_call
  dearer_call.taken.cost.water += 1
  dearer = Review([dearer_call], fair_end, fair_end)
  expect (dearer.regret(), dearer.verdict()) == (500_001, :lucky)
}

test "one megaliter over the banks spoils the ending" {
  flooded = Ledger().run_until(hour_count, steady_plan(0), burst(119, 120, side: 1_401))
  review = Review([release(0, 0).0], flooded, flooded)
  expect (review.bill.total(), review.verdict()) == (1_000_400, :unlucky)
}

test "sound decisions never add up to blame, but poor ones do" {
  ((sound, ledger), (poor, _)) = (release(1, 950), release(1, 949))
  careful = Review(List.filled(20, sound), ledger, ledger)
  expect (careful.sound_count(), careful.regret(), careful.verdict()) == (20, 0, :earned)
  careless = Review(List.filled(10, sound) + List.filled(10, poor), ledger, ledger)
  expect (careless.sound_count(), careless.regret(), careless.verdict()) == (10, 502_000, :lucky)
  expect Review(List.filled(19, sound) + [poor], ledger, ledger).verdict() == :scraped

  // Of equally bad decisions, the review opens at the first.
  expect (careful.worst_watch(), careless.worst_watch()) == (0, 10)
}

test "hindsight keeps the water that the operator and the adviser both gave away" {
  review = Review([], release(2, 0).1, release(1, 0).1)
  expect [review.bill, review.advised, review.hindsight].map(it => it.total())
    == [480_000, 240_000, 0]
}

test "each verdict has its own headline" {
  expect [Verdict.earned, :unlucky, :scraped, :stung, :lucky, :costly].map(
    verdict => verdict.headline
  )
    == [
      "Sound calls, and they paid off",
      "Sound calls, and hard luck",
      "Room to improve, and it ended well",
      "Room to improve, and it ended badly",
      "You got away with it",
      "Costly calls, and it showed",
    ]
}

test "in Edda, the adviser warns before the flood, and so does hindsight" {
  set_time_limit(8m)
  review = review_of(as_advised(edda))
  expect review.sound_count() == 20
  expect review.bill.total() == 500_000 + 11_478 * 400
  expect review.hindsight.total() == 1_310_400
  expect review.untouched.total() == 1_000_000 + 78_097 * 400
}

test "the smallest flood with the longest notice still doesn't end well" {
  flooded = Ledger().run_until(hour_count, warning_at(0), burst(119, 120, side: 1_401))
  review = Review([release(0, 0).0], flooded, flooded)
  expect (review.bill.total(), review.verdict()) == (500_400, :unlucky)
}

test "storm 118 doesn't end well with ten hours of warning" {
  set_time_limit(8m)
  review = review_of(kept_to(118, warning_at(12, gates: 2)))
  expect review.bill.total() == 544_800 and review.verdict() is :unlucky | :stung | :costly
}

test "a false alarm can spoil the ending" {
  // Two gates lose $480,000 of water, and a warning on Fri 12:00 adds $24,000.
  (watch, verdict) = each((19, Verdict.earned), (18, Verdict.unlucky))
  var plan = warning_at(watch)
  plan.openings[0] = 2
  ledger = Ledger().run_until(hour_count, plan, burst(0, 0))
  expect Review([release(0, 0).0], ledger, ledger).verdict() == verdict
}
