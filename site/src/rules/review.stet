// Sums up a finished drill, and keeps the quality of its decisions apart from their luck.
import ./adviser { advise }
import ./briefing { Briefing, forecast_count }
import ./cost { Cost, cost_of }
import ./dam { Rivers }
import ./judgment { Judgment }
import ./ledger { Ledger, Weather, steady_plan }
import ./schedule { hour_count }

// A loss of up to this many dollars doesn't spoil a drill. Any flood costs more.
const small_loss = 500_000

pub table Verdict | headline: Str {
  earned          | "Sound calls, and they paid off"
  unlucky         | "Sound calls, and hard luck"
  lucky           | "You got away with it"
  costly          | "Costly calls, and it showed"
}

// The last three costs are what the same storm would have come to in other hands.
pub data Review {
  judgments: List<Judgment>,
  bill: Cost,
  advised: Cost,
  untouched: Cost,
  hindsight: Cost,
}

// Both ledgers are of the whole storm. One is the operator's, and the other the adviser's.
pub fn Review.new(take judgments: List<Judgment>, operated: Ledger, by_advice: Ledger) -> Review {
  weather: Weather = operated.hours.map(hour => Rivers { inflow: hour.inflow, side: hour.side })
  foreseen = advise(Briefing { ledger: Ledger(), forecasts: List.filled(forecast_count, weather) })
  (bill, advised) = (cost_of(operated), cost_of(by_advice))
  Review {
    judgments,
    bill,
    advised,
    untouched: cost_of(Ledger().run_until(hour_count, steady_plan(0), weather)),
    // The search isn't exhaustive, and hindsight can always copy a run that did better.
    hindsight: [foreseen.best.cost, bill, advised].min_by(each => each.total()) else bill,
  }
}

pub fn Review.sound_count(self) -> Int { @judgments.count(each => each.grade() == :sound) }

// What the unsound decisions added to the average cost, by the forecasts of their time.
pub fn Review.regret(self) -> Int {
  @judgments.sum(each => if each.grade() == :sound { 0 } else { each.regret() })
}

pub fn Review.verdict(self) -> Verdict {
  verdict_for(@regret() <= small_loss, @bill.total() <= small_loss)
}

table verdict_for(decided_well: Bool, ended_well: Bool) -> Verdict {
  true  | true  => :earned
  true  | false => :unlucky
  false | true  => :lucky
  false | false => :costly
}

// The watch of the worst decision, or the first if none cost anything.
pub fn Review.worst_watch(self) -> Int {
  regrets = @judgments.map(each => each.regret())
  regrets.find(regrets.max() else 0) else 0
}
