// Sums up a finished drill, and keeps the quality of its decisions apart from their luck.
import ./adviser { advise }
import ./briefing { Briefing, forecast_count }
import ./cost { Cost, cost_of, over_the_banks, sum_of_parts }
import ./dam { Rivers }
import ./judgment { Judgment, added_cost }
import ./ledger { Ledger, Weather, steady_plan }
import ./schedule { hour_count }

// A loss of up to this many dollars doesn't spoil a drill, or make its calls costly. Any flood
// costs more, however early the warning.
const small_loss = 500_000

pub table Verdict | headline: Str {
  earned          | "Sound calls, and they paid off"
  unlucky         | "Sound calls, and hard luck"
  scraped         | "Room to improve, and it ended well"
  stung           | "Room to improve, and it ended badly"
  lucky           | "You got away with it"
  costly          | "Costly calls, and it showed"
}

// The decisions taken together. Slips were marked down, but added only a small loss in all.
type Calls = sound | slips | poor

// The last three costs are what the same storm would have come to in other hands.
pub data Review {
  judgments: List<Judgment>,
  bill: Cost,
  advised: Cost,
  untouched: Cost,
  hindsight: Cost,
}

// Both ledgers are of the whole storm. One is the operator's, and the other the adviser's.
pub fn Review.new(take judgments: List<Judgment>, operated: Ledger, by_advice: Ledger) -> Review {
  claim result.judgments == old judgments
  claim result.bill == cost_of(operated) and result.advised == cost_of(by_advice)
  claim result.hindsight.total() <= min(result.bill.total(), result.advised.total())

  // A drill that flooded the town never counts as ending well, however small the flood. The banks'
  // limit is README.md's, written out so that a change to `bank_limit` can't move it too.
  claim if any hour in operated.hours { hour.released + hour.spilled + hour.side > 1_400 } {
    result.verdict() is :unlucky | :stung | :costly
  }

  weather: Weather = operated.hours.map(hour => Rivers { inflow: hour.inflow, side: hour.side })
  foreseen = advise(Briefing { ledger: Ledger(), forecasts: List.filled(forecast_count, weather) })
  (bill, advised) = (cost_of(operated), cost_of(by_advice))
  Review {
    judgments,
    bill,
    advised,
    untouched: cost_of(Ledger().run_until(hour_count, steady_plan(0), weather)),
    // The search isn't exhaustive, and hindsight can always copy a run that did better.
    hindsight: [foreseen.best.cost, bill, advised].min_by(each => each.total()) else bill,
  }
}

pub fn Review.sound_count(self) -> Int {
  // The figure is README.md's, written out so that a change to `tolerance` can't move it too.
  claim result == @judgments.count(each => added_cost(each) <= 50_000)

  @judgments.count(each => each.grade() == :sound)
}

// What the unsound decisions added to the average cost, by the forecasts of their time.
pub fn Review.regret(self) -> Int {
  claim result == added_by_unsound_decisions(@judgments)

  @judgments.sum(each => if each.grade() == :sound { 0 } else { each.regret() })
}

// This has README.md's figure too, and not `tolerance`.
spec fn added_by_unsound_decisions(judgments: [Judgment]) -> Int {
  judgments.sum(each => if added_cost(each) > 50_000 { added_cost(each) } else { 0 })
}

pub fn Review.verdict(self) -> Verdict {
  // One half of the verdict goes by the decisions alone, and the other by the bill alone. The
  // figures are README.md's, written out so that a change to `small_loss` can't move them too.
  claim (result is :earned | :unlucky) == (every each in @judgments { added_cost(each) <= 50_000 })
  claim (result is :lucky | :costly) == (added_by_unsound_decisions(@judgments) > 500_000)
  claim (result is :earned | :scraped | :lucky) == (sum_of_parts(@bill) <= 500_000)

  // The words that she takes home agree with her grades, whatever the storm did. So a mistake is
  // never praised, and someone whose every decision was sound is never blamed.
  claim result.headline.starts_with("Sound calls")
    == (every each in @judgments { each.grade() == :sound })

  verdict_for(@calls(), @bill.total() <= small_loss)
}

fn Review.calls(self) -> Calls {
  if @sound_count() == @judgments.size { return :sound }
  if @regret() <= small_loss { :slips } else { :poor }
}

table verdict_for(calls: Calls, ended_well: Bool) -> Verdict {
  :sound | true  => :earned
  :sound | false => :unlucky
  :slips | true  => :scraped
  :slips | false => :stung
  :poor  | true  => :lucky
  :poor  | false => :costly
}

// The watch of the worst decision, or the first if none cost anything.
pub fn Review.worst_watch(self) -> Int {
  claim if not @judgments.is_empty() {
    0 <= result < @judgments.size
      and (every each in @judgments { each.regret() <= @judgments[result].regret() })
  }

  regrets = @judgments.map(each => each.regret())
  regrets.find(regrets.max() else 0) else 0
}
