// Advice on the next watch. It's worked out from a briefing, and from nothing else.
import ./briefing { Briefing }
import ./cost { Cost, sum_of_parts }
import ./dam { Gates }
import ./decision { Decision, place, shortlist_size }
import ./ledger { Plan }
import ./pricing { has_best_warning, is_as_cheap, priced_as_shown, warning_rank }
import ./schedule { Watch }
import ./search

// A decision as the start of this plan, and how that fares in the forecasts.
pub data Choice { decision: Decision, plan: Plan, risk: Int, cost: Cost }

// There's a choice for each decision on the shortlist, and `best` is the one to take.
pub type Advice { pub readonly choices: List<Choice>, pub readonly best: Choice }
  claim @choices.size == shortlist_size(false) or @choices.size == shortlist_size(true)
  claim @choices.get(place(@best.decision)) == @best
  claim every i, choice in @choices { place(choice.decision) == i }
  claim every choice in @choices { @best.cost.total() <= choice.cost.total() }

pub fn Advice.choice(self, decision: Decision) -> read Choice {
  claim result.decision == decision and result == @choices[place(decision)]

  @choices.first_where(choice => choice.decision == decision) else panic("it's on the shortlist")
}

pub fn Advice.best_opening(self, gates: Gates) -> Choice {
  @choices.filter(choice => choice.decision.gates == gates).min_by(preference)
    else panic("there's a choice")
}

pub fn advise(known: Briefing) -> Advice {
  // Whoever adopts a plan gets the very gates, warning, risk and cost that were quoted for it.
  claim every choice in result.choices { choice == weigh(known, choice.plan) }
  claim every choice in result.choices {
    choice.plan.warning == known.ledger.standing_warning(choice.plan.warning)
  }

  claim result.choices.size == shortlist_size(known.ledger.can_warn())

  choices = search.proposals(known).map(plan => weigh(known, plan))
  Advice { best: choices.min_by(preference) else panic("there are choices"), choices }
}

// No other warning makes the advised gates cheaper. If one costs the same, the advice is no
// warning, or else it's the earlier of the two.
pub proof fn advised_warning_is_best(known: Briefing, warning: Watch?) {
  require warning == known.ledger.standing_warning(warning)
  claim if advise(known) returns advice
      and known.project(Plan { ..advice.best.plan, warning }) returns other {
    // The order of warnings is written out, so that a slip in `warning_rank` can't move it too.
    gain = sum_of_parts(other.cost) - sum_of_parts(advice.best.cost)
    gain > 0 or (gain == 0 and (advice.best.plan.warning else -1) <= (warning else -1))
  }

  if advise(known) returns advice {
    other = Plan { ..advice.best.plan, warning }
    made = known.decision(other)
    rival = advice.choices[place(made)]
    priced_as_shown(known, other)
    priced_as_shown(known, rival.plan)
    prove rival.decision == made
    prove search.with_gates_now(made.gates, known, other.openings) == other.openings
    prove has_best_warning(known, advice.best.plan) and has_best_warning(known, rival.plan)
    prove search.is_no_worse(known, made, rival.plan.openings, other.openings)
    prove is_as_cheap(known, rival.plan, other)
  }
}

// Of plans that cost the same, the best has no warning, or else the earliest. Then it has the
// gentlest pace, releases least, and starts soonest. That leaves room to change course either way
// when the next forecasts come.
fn preference(choice: Choice) -> (Int, Int, Int, Int, Int) {
  Plan { openings, warning } = choice.plan
  (
    choice.cost.total(),
    warning_rank(warning),
    openings.max() else 0,
    openings.sum(),
    -choice.decision.gates,
  )
}

pub fn weigh(known: Briefing, plan: Plan) -> Choice {
  // Other claims lean on this function, so it says what it quotes.
  claim result.plan == plan and result.decision == known.decision(plan)
  claim result.risk == known.project(plan).risk and result.cost == known.project(plan).cost

  projection = known.project(plan)
  Choice { decision: known.decision(plan), plan, risk: projection.risk, cost: projection.cost }
}
