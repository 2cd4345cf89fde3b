// Advice on the next watch. It's worked out from a briefing, and from nothing else.
import ./briefing { Briefing }
import ./cost { Cost }
import ./dam { Gates, gate_count }
import ./ledger { Plan }
import ./pricing { is_as_cheap, priced_as_shown, warning_rank }
import ./schedule { Watch, hours_per_watch }
import ./search

// Opening this many gates now, and warning now or not, as the start of this plan, and how that
// fares in the forecasts.
pub data Choice { gates: Gates, warns: Bool, plan: Plan, risk: Int, cost: Cost }

// There's a choice for each number of gates, and a second that warns now if the town can still be
// warned. `best` is the one to take.
pub type Advice { pub readonly choices: List<Choice>, pub readonly best: Choice }
  claim @choices.size == gate_count + 1 or @choices.size == 2 * (gate_count + 1)
  claim @choices.get(place(@best.gates, @best.warns)) == @best
  claim every i, choice in @choices { place(choice.gates, choice.warns) == i }
  claim every choice in @choices { @best.cost.total() <= choice.cost.total() }

fn place(gates: Gates, warns: Bool) -> Int {
  if warns { gate_count + 1 + gates } else { gates }
}

pub fn Advice.choice(self, gates: Gates, warns: Bool) -> read Choice {
  claim result.gates == gates and result.warns == warns

  @choices[place(gates, warns)]
}

pub fn Advice.best_opening(self, gates: Gates) -> Choice {
  @choices.filter(choice => choice.gates == gates).min_by(preference) else panic("there's a choice")
}

pub fn advise(known: Briefing) -> Advice {
  // Whoever adopts a plan gets the very gates, warning, risk and cost that were quoted for it.
  claim every choice in result.choices { choice == weigh(known, choice.plan) }
  claim every choice in result.choices {
    choice.plan.warning == known.ledger.standing_warning(choice.plan.warning)
  }

  claim result.choices.size == if known.ledger.can_warn() { 14 } else { 7 }

  choices = search.proposals(known).map(plan => weigh(known, plan))
  Advice { best: choices.min_by(preference) else panic("there are choices"), choices }
}

// No other warning makes the advised gates cheaper. If one costs the same, the advice is no
// warning, or else it's the earlier of the two.
pub proof fn advised_warning_is_best(known: Briefing, warning: Watch?) {
  require warning == known.ledger.standing_warning(warning)
  claim if advise(known) returns advice
      and known.project(Plan { ..advice.best.plan, warning }) returns other {
    (best, cost) = (advice.best, other.cost)
    gain = cost.flood
      + cost.water
      + cost.false_alarm
      - best.cost.flood
      - best.cost.water
      - best.cost.false_alarm
    gain > 0 or (gain == 0 and (best.plan.warning else -1) <= (warning else -1))
  }

  if advise(known) returns advice {
    other = Plan { ..advice.best.plan, warning }
    rival = advice.choice(advice.best.gates, known.decision(other).warns)
    priced_as_shown(known, other)
    priced_as_shown(known, rival.plan)
    prove search.opening_with(rival.gates, known, other.gates) == other.gates
    prove is_as_cheap(known, rival.plan, other)
  }
}

// Of plans that cost the same, the best has no warning, or else the earliest. Then it has the
// gentlest pace, releases least, and starts soonest. That leaves room to change course either way
// when the next forecasts come.
fn preference(choice: Choice) -> (Int, Int, Int, Int, Int) {
  Plan { gates, warning } = choice.plan
  (choice.cost.total(), warning_rank(warning), gates.max() else 0, gates.sum(), -choice.gates)
}

pub fn weigh(known: Briefing, plan: Plan) -> Choice {
  // Other claims lean on this function, so it says what it quotes.
  claim result.plan == plan
    and result.gates == plan.gates[known.ledger.hours.size / hours_per_watch]
  claim result.warns == known.decision(plan).warns
  claim result.risk == known.project(plan).risk and result.cost == known.project(plan).cost

  (decision, projection) = (known.decision(plan), known.project(plan))
  Choice {
    gates: decision.gates,
    warns: decision.warns,
    plan,
    risk: projection.risk,
    cost: projection.cost,
  }
}
