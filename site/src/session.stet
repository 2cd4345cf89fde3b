// The drill that's on the screen, and the plan that the operator is drawing for it.
import ./rules/dam { Gates }
import ./rules/schedule { Watch }
import ./rules/drill { Drill }
import ./rules/ledger { Plan, steady_plan }

pub var drill = Drill(28)
pub var plan = steady_plan(0)

pub live known = @drill.latest_briefing()
pub live projection = @known.project(@plan)

// A watch that has been committed stays as it was.
pub fn set_gates(watch: Watch, gates: Gates) {
  if watch >= @drill.plans.size and @plan[watch] != gates { @plan[watch] = gates }
}

pub fn adopt(advised: Plan) {
  for watch, gates in advised { set_gates(watch, gates) }
}

pub fn commit() { @drill.commit(@plan) }
