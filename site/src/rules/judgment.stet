// Judges one decision by the briefing that it was made on. How the storm turned out plays no part.
import ./adviser { Advice, Choice, advise, weigh }
import ./briefing { Briefing }
import ./cost { sum_of_parts }
import ./ledger { GatePlan, Plan }
import ./pricing { priced_as_shown, with_best_warning }

// Twenty forecasts can't tell apart choices that are within this many dollars.
pub const tolerance = 50_000

pub table Grade | label: Str {
  sound         | "Sound"
  held          | "Held too much"
  released      | "Released too much"
  silent        | "Should have warned"
  alarmist      | "Shouldn't have warned"
}

// `planned` is the plan as it was drawn. Only its first watch was committed, so the decision is
// judged as `taken`, which follows that watch with the best plan that can be found. While the town
// could still be warned, `opposite` is the same for the other choice about warning it then.
pub data Judgment { planned: Choice, taken: Choice, opposite: Choice?, advice: Advice }

pub fn judge(known: Briefing, plan: Plan) -> Judgment {
  spec made = known.decision(plan)
  claim result.advice == advise(known) and result.planned == weigh(known, plan)
  claim result.taken.decision == made
  claim result.taken == weigh(known, result.taken.plan)
  claim result.taken.cost.total() == min(
    weigh(known, with_best_warning(known, plan.openings, made.warns)).cost.total(),
    result.advice.choice(made).cost.total(),
  )
  claim result.taken.cost.total() <= result.planned.cost.total()

  claim (result.opposite is not none) == known.ledger.can_warn()
  claim if result.opposite is some(other) {
    other.decision.gates == made.gates
      and other.decision.warns != made.warns
      and other == weigh(known, other.plan)
      and other.cost.total() <= result.advice.choice(other.decision).cost.total()
  }

  // Nobody is marked down for doing what was advised, or for a plan that's as cheap.
  claim if made == result.advice.best.decision { result.grade() == :sound }

  claim if result.planned.cost.total() <= result.advice.best.cost.total() {
    result.grade() == :sound
  }

  // Nobody is told that they held too much, or released too much, unless they did.
  claim if result.grade() == :held { made.gates < result.advice.best.decision.gates }
  claim if result.grade() == :released { made.gates > result.advice.best.decision.gates }

  // Nobody is blamed for a warning that they didn't give then, or for lacking one that they
  // couldn't give.
  claim if result.grade() == :alarmist { plan.warning == known.watch() }
  claim if result.grade() == :silent { known.ledger.can_warn() and plan.warning != known.watch() }

  (planned, advice) = (weigh(known, plan), advise(known))
  warns = planned.decision.warns
  taken = followed_up(known, plan.openings, warns, advice)
  proof priced_as_shown(known, plan)
  proof priced_as_shown(known, with_best_warning(known, plan.openings, warns))
  opposite = if known.ledger.can_warn() {
    some(followed_up(known, plan.openings, not warns, advice))
  } else {
    none
  }

  Judgment { planned, taken, opposite, advice }
}

// What comes next is the operator's gates or the adviser's, whichever are cheaper. Either may warn
// later, so a warning that she had only planned isn't held against her.
fn followed_up(known: Briefing, openings: GatePlan, warns: Bool, advice: Advice) -> Choice {
  own = weigh(known, with_best_warning(known, openings, warns))
  salvaged = advice.choice(own.decision)
  if own.cost.total() < salvaged.cost.total() { own } else { salvaged }
}

// What the decision added to the average cost, beside the best one that the adviser could find.
pub fn Judgment.regret(self) -> Int {
  claim result == max(added_cost(self), 0)

  max(@taken.cost.total() - @advice.best.cost.total(), 0)
}

pub fn Judgment.grade(self) -> Grade {
  // The figure is README.md's, written out so that a change to `tolerance` can't move it too.
  claim (result == :sound) == (added_cost(self) <= 50_000)
  claim (result is :silent | :alarmist)
    == (added_cost(self) > 50_000 and @opposite is some(other) and excess(other, @advice) <= 50_000)
  claim if result is :silent | :alarmist { (result == :alarmist) == @taken.decision.warns }

  if @regret() <= tolerance { return :sound }
  if @opposite is some(other) and other.cost.total() - @advice.best.cost.total() <= tolerance {
    return if @taken.decision.warns { :alarmist } else { :silent }
  }

  if @taken.decision.gates < @advice.best.decision.gates { :held } else { :released }
}

pub spec fn added_cost(judgment: Judgment) -> Int { excess(judgment.taken, judgment.advice) }

spec fn excess(choice: Choice, advice: Advice) -> Int {
  sum_of_parts(choice.cost) - sum_of_parts(advice.best.cost)
}
