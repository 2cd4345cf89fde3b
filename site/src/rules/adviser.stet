// Advice on the next watch. It's worked out from a briefing, and from nothing else.
import ./briefing { Briefing }
import ./cost { Cost }
import ./dam { Gates, gate_count }
import ./ledger { Plan }
import ./schedule { hours_per_watch }
import ./search

// Opening this many gates now, as the start of this plan, and how that fares in the forecasts.
pub data Choice { gates: Gates, plan: Plan, risk: Int, cost: Cost }

// There's a choice for each number of gates, and `best` is the one to take.
pub type Advice { pub readonly choices: List<Choice>, pub readonly best: Choice }
  claim @choices.size == gate_count + 1 and @best == @choices[@best.gates]
  claim every gates, choice in @choices { choice.gates == gates }
  claim every choice in @choices { @best.cost.total() <= choice.cost.total() }

pub fn advise(known: Briefing) -> Advice {
  // Whoever adopts a plan gets the very gates, risk and cost that were quoted for it.
  claim every choice in result.choices { choice == weigh(known, choice.plan) }

  choices = search.proposals(known).map(gates => weigh(known, Plan { gates }))
  Advice { best: choices.min_by(preference) else panic("there are choices"), choices }
}

// Of plans that cost the same, the best has the gentlest pace, releases least, and starts soonest.
// That leaves room to change course either way when the next forecasts come.
fn preference(choice: Choice) -> (Int, Int, Int, Int) {
  (choice.cost.total(), choice.plan.gates.max() else 0, choice.plan.gates.sum(), -choice.gates)
}

pub fn weigh(known: Briefing, plan: Plan) -> Choice {
  // Other claims lean on this function, so it says what it quotes.
  claim result.plan == plan
    and result.gates == plan.gates[known.ledger.hours.size / hours_per_watch]
  claim result.risk == known.project(plan).risk and result.cost == known.project(plan).cost

  projection = known.project(plan)
  Choice { gates: plan.gates[known.watch()], plan, risk: projection.risk, cost: projection.cost }
}
