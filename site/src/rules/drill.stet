// One run through one storm. The storm is private to this file, so the rest of the page learns of
// it only from the hours that have passed and the forecasts that have been issued.
import ./adviser { Advice, advise, weigh }
import ./briefing { Briefing, past_gates_change_nothing }
import ./cost { over_the_banks }
import ./dam { Hour }
import ./judgment { Judgment, judge }
import ./ledger { Ledger, Plan, continues }
import ./schedule { Watch, hour_count, hours_per_watch, watch_count }
import ./storm { Storm, forecasts_ignore_the_future, look_alike }

pub type StormNumber = Int where 1 <= it <= 9_999, "Storms are numbered from 1 to 9999."

// There's a briefing for each watch that has begun, and a plan for each that has been committed. So
// in the claims below, `@plans.size` is the number of watches committed.
pub type Drill {
  storm: Storm,
  pub readonly number: StormNumber,
  pub readonly ledger: Ledger,
  pub readonly briefings: List<Briefing>,
  pub readonly plans: List<Plan>,
}
  claim @plans.size <= watch_count and @ledger.hours.size == @plans.size * hours_per_watch
  // Every plan gives the watches before its own the gates that were committed for them.
  claim every watch, plan in @plans {
    every past in 0..watch { plan.openings[past] == @plans[past].openings[past] }
  }
  // Every plan has the warning that had been given by its time, or else one that still could be.
  claim every watch, plan in @plans {
    watch < @briefings.size
      and plan.warning == @briefings[watch].ledger.standing_warning(plan.warning)
  }
  // The side river that was measured is the real storm's, whatever the gates did.
  claim every at, hour in @ledger.hours { hour.side == @storm.truth()[at].side }
  // No forecast is issued early, and no briefing has an hour that hadn't yet passed.
  claim @briefings.size == min(@plans.size + 1, watch_count)
  claim every watch, known in @briefings { known.now() == watch * hours_per_watch }
  // Every projection starts from what has really happened.
  claim if @plans.size < watch_count { @briefings[@plans.size].ledger == @ledger }
  // Each briefing has the forecasts that were issued for its own hour.
  claim every known in @briefings { known.forecasts == @storm.forecasts(known.ledger.hours) }

pub fn Drill.new(number: StormNumber) -> Drill {
  claim result.number == number and result.plans.is_empty()
  claim identical(result.storm, Storm(number))

  storm = Storm(number)
  Drill { briefings: [brief(storm, Ledger())], storm, number, ledger: Ledger(), plans: [] }
}

fn brief(storm: Storm, ledger: Ledger) -> Briefing {
  Briefing { ledger, forecasts: storm.forecasts(ledger.hours) }
}

pub fn Drill.watches_committed(self) -> Int {
  // Other claims lean on this function, so it says what it counts.
  claim result * hours_per_watch == @ledger.hours.size

  @plans.size
}

pub fn Drill.is_over(self) -> Bool { @watches_committed() == watch_count }

// Once the drill is over, this stays at the last watch's.
pub fn Drill.latest_briefing(self) -> read Briefing {
  claim result == @briefings[min(@watches_committed(), watch_count - 1)]

  @briefings[@briefings.size - 1]
}

pub fn Drill.advice(self) -> Advice {
  // What's quoted is true of the real reservoir and the latest forecasts.
  claim every choice in result.choices { choice == weigh(@latest_briefing(), choice.plan) }

  advise(@latest_briefing())
}

// Two drills with the same latest briefing get the same advice, whatever their hidden storms, their
// numbers and their later forecasts.
pub proof fn advice_ignores_the_storm(a: Drill, b: Drill) {
  require identical(a.latest_briefing(), b.latest_briefing())
  claim if a.advice() returns first and b.advice() returns second { first == second }
}

// Nor can the truth reach the advice by way of the forecasts. Two drills with the same past, whose
// forecasters now believe the same, get the same advice however their storms will turn out.
pub proof fn advice_ignores_the_future(a: Drill, b: Drill) {
  require not a.is_over() and a.ledger == b.ledger
  require look_alike(a.storm, b.storm, a.watches_committed())
  claim if a.advice() returns first and b.advice() returns second { first == second }

  forecasts_ignore_the_future(a.storm, b.storm, a.ledger.hours)
}

// This plan, but with the gates that were really opened in each watch that has been committed, and
// with the warning that was really given. It loses a warning that it's too late to give.
pub fn Drill.with_real_past(self, plan: Plan) -> Plan {
  claim every watch, committed in @plans { result.openings[watch] == committed.openings[watch] }
  claim every watch in @watches_committed()..watch_count {
    result.openings[watch] == plan.openings[watch]
  }

  claim result.warning == @ledger.standing_warning(plan.warning)

  Plan {
    openings: List.filled_by(watch_count, watch => (@plans.get(watch) else plan).openings[watch]),
    warning: @ledger.standing_warning(plan.warning),
  }
}

// Runs the next watch of this plan in the real storm. It does nothing once the drill is over.
pub fn Drill.commit(edit self, plan: Plan) {
  claim if old @is_over() {
    identical(self, old self)
  } else {
    @plans == old @plans + [old @with_real_past(plan)]
  }

  claim continues(@ledger, old @ledger, plan, @storm.truth())
  claim identical(@storm, old @storm) and @number == old @number

  // Committing its watch gives a warning, unless the town has been warned or flooded already.
  // Nothing else gives one, moves one or calls one off.
  spec is_due = old @ledger.can_warn() and plan.warning == old @watches_committed()
  claim @ledger.warning == if is_due { plan.warning } else { old @ledger.warning }

  // What was known at an earlier watch is never rewritten.
  claim every watch, known in old @briefings { @briefings[watch] == known }

  if @is_over() { return }
  kept = @with_real_past(plan)
  @ledger = @ledger.run_until(@ledger.hours.size + hours_per_watch, plan, @storm.truth())
  @plans.push(kept)
  if @ledger.hours.size < hour_count { @briefings.push(brief(@storm, @ledger)) }
}

// The flooding that's put down to the side river is never more than any gate plan would have caused
// in that storm.
pub proof fn no_plan_beats_the_side_river(drill: Drill, plan: Plan) {
  require drill.is_over()

  spec other = Ledger().run_until(hour_count, plan, drill.storm.truth())
  claim drill.ledger.side_floodwater() <= over_the_banks(other.hours)

  // Both runs have the same side river, so they can be compared an hour at a time.
  the_dam_only_adds(drill.ledger.hours, other.hours)
}

// Hour by hour, whatever comes from the dam can only add to the side river's flood. That's written
// as `Ledger.side_floodwater` claims it.
proof fn the_dam_only_adds(a: [Hour], b: [Hour]) {
  require a.size == b.size and (every at, hour in a { hour.side == b[at].side })
  claim a.sum(hour => max(hour.side - 1_400, 0)) <= over_the_banks(b)

  if a.size > 0 { the_dam_only_adds(a[..a.size - 1], b[..b.size - 1]) }
}

// Judges a watch that has been committed, by the briefing and the plan of its own time.
pub fn Drill.judgment(self, watch: Int) -> Judgment {
  require 0 <= watch < @watches_committed()
  claim result.planned.plan == @plans[watch]

  // The decision and its rivals are all priced from that watch's reservoir and forecasts.
  claim result.taken == weigh(@briefings[watch], result.taken.plan)
  claim every choice in result.advice.choices { choice == weigh(@briefings[watch], choice.plan) }

  judge(@briefings[watch], @plans[watch])
}

// The plan that was advised at a committed watch. The adviser leaves the past blank, so the watches
// before that one get the gates that were really opened.
pub fn Drill.advised_plan(self, watch: Watch, advice: Advice) -> Plan {
  require watch < @watches_committed()
  claim every past in 0..watch { result.openings[past] == @plans[past].openings[past] }
  claim every later in watch..watch_count {
    result.openings[later] == advice.best.plan.openings[later]
  }

  claim result.warning == advice.best.plan.warning

  Plan { openings, warning } = advice.best.plan
  Plan { openings: @plans[watch].openings[..watch] + openings[watch..], warning }
}

// The replay gives the adviser's plan the risk and costs that it would have quoted in that watch.
// `then` is the drill as it stood at the time.
pub proof fn replay_shows_what_was_quoted(drill: Drill, then: Drill, watch: Watch) {
  require watch < drill.watches_committed()
    and identical(then.latest_briefing(), drill.briefings[watch])
  claim if then.advice() returns quote
      and drill.judgment(watch) returns judged
      and drill.briefings[watch].project(drill.advised_plan(watch, judged.advice)) returns shown {
    judged.advice == quote and shown.risk == quote.best.risk and shown.cost == quote.best.cost
  }

  if drill.judgment(watch) returns judged {
    plan = drill.advised_plan(watch, judged.advice)
    past_gates_change_nothing(drill.briefings[watch], plan, judged.advice.best.plan)
  }
}

// The same plan, drawn with the same past and the same beliefs, is judged the same in any two
// drills. So neither later forecasts, later plans nor the way that the storm turned out can count.
pub proof fn judgment_ignores_the_future(a: Drill, b: Drill, watch: Int) {
  require 0 <= watch < min(a.watches_committed(), b.watches_committed())
  require a.plans[watch] == b.plans[watch]
    and a.briefings[watch].ledger == b.briefings[watch].ledger
  require look_alike(a.storm, b.storm, watch)
  claim if a.judgment(watch) returns first and b.judgment(watch) returns second { first == second }

  forecasts_ignore_the_future(a.storm, b.storm, a.briefings[watch].ledger.hours)
  prove identical(a.briefings[watch], b.briefings[watch])
}
