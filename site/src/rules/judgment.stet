// Judges one decision by the briefing that it was made on. How the storm turned out plays no part.
import ./adviser { Advice, Choice, advise, weigh }
import ./briefing { Briefing }
import ./ledger { Plan }

// Twenty forecasts can't tell apart choices that are within this many dollars.
pub const tolerance = 50_000

pub table Grade | label: Str {
  sound         | "Sound"
  held          | "Held too much"
  released      | "Released too much"
}

// `planned` is the plan as it was drawn. Only its first watch was committed, so the decision is
// judged as `taken`, which follows that watch with the operator's plan or the adviser's, whichever
// is cheaper.
pub data Judgment { planned: Choice, taken: Choice, advice: Advice }

pub fn judge(known: Briefing, plan: Plan) -> Judgment {
  claim result.advice == advise(known) and result.planned == weigh(known, plan)
  claim result.taken.gates == plan[known.watch()]

  // Nobody is marked down for opening the gates that were advised, or for a plan that's as cheap.
  claim if plan[known.watch()] == result.advice.best.gates { result.grade() == :sound }
  claim if result.planned.cost.total() <= result.advice.best.cost.total() {
    result.grade() == :sound
  }

  (planned, advice) = (weigh(known, plan), advise(known))
  salvaged = advice.choices[planned.gates]
  taken = if planned.cost.total() < salvaged.cost.total() { planned } else { salvaged }
  Judgment { taken, planned, advice }
}

// What the decision added to the average cost, beside the best one that the adviser could find.
pub fn Judgment.regret(self) -> Int { max(@taken.cost.total() - @advice.best.cost.total(), 0) }

pub fn Judgment.grade(self) -> Grade {
  if @regret() <= tolerance { return :sound }
  if @taken.gates < @advice.best.gates { :held } else { :released }
}
