// Judges one decision by the briefing that it was made on. How the storm turned out plays no part.
import ./adviser { Advice, Choice, advise, weigh }
import ./briefing { Briefing }
import ./ledger { Plan }

// Twenty forecasts can't tell apart choices that are within this many dollars.
pub const tolerance = 50_000

pub table Grade | label: Str {
  sound         | "Sound"
  held          | "Held too much"
  released      | "Released too much"
}

// `planned` is the plan as it was drawn. Only its first watch was committed, so the decision is
// judged as `taken`, which follows that watch with the operator's plan or the adviser's, whichever
// is cheaper.
pub data Judgment { planned: Choice, taken: Choice, advice: Advice }

pub fn judge(known: Briefing, plan: Plan) -> Judgment {
  claim result.advice == advise(known) and result.planned == weigh(known, plan)
  claim result.taken.gates == plan.gates[known.watch()]
  claim result.taken == weigh(known, result.taken.plan)
  claim result.taken.cost.total() == min(
    result.planned.cost.total(),
    result.advice.choices[plan.gates[known.watch()]].cost.total(),
  )

  // Nobody is marked down for opening the gates that were advised, or for a plan that's as cheap.
  claim if plan.gates[known.watch()] == result.advice.best.gates { result.grade() == :sound }
  claim if result.planned.cost.total() <= result.advice.best.cost.total() {
    result.grade() == :sound
  }

  // Nobody is told that they held too much, or released too much, unless they did.
  claim if result.grade() == :held { plan.gates[known.watch()] < result.advice.best.gates }
  claim if result.grade() == :released { plan.gates[known.watch()] > result.advice.best.gates }

  (planned, advice) = (weigh(known, plan), advise(known))
  salvaged = advice.choices[planned.gates]
  taken = if planned.cost.total() < salvaged.cost.total() { planned } else { salvaged }
  Judgment { taken, planned, advice }
}

// What the decision added to the average cost, beside the best one that the adviser could find.
pub fn Judgment.regret(self) -> Int {
  claim result == max(added_cost(self), 0)

  max(@taken.cost.total() - @advice.best.cost.total(), 0)
}

pub fn Judgment.grade(self) -> Grade {
  // The figure is README.md's, written out so that a change to `tolerance` can't move it too.
  claim (result == :sound) == (added_cost(self) <= 50_000)

  if @regret() <= tolerance { return :sound }
  if @taken.gates < @advice.best.gates { :held } else { :released }
}

pub spec fn added_cost(judgment: Judgment) -> Int {
  (taken, best) = (judgment.taken.cost, judgment.advice.best.cost)
  taken.flood + taken.water + taken.false_alarm - best.flood - best.water - best.false_alarm
}
