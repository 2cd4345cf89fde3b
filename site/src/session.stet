// The drill that's on the screen, and the plan that the operator is drawing for it.
import widgets/toasts
import ./rules/dam { Gates }
import ./rules/schedule { Watch }
import ./rules/drill { Drill }
import ./rules/ledger { Plan, steady_plan }

const time_per_watch = 1500ms

pub var drill = Drill(28)
pub var plan = steady_plan(0)
pub var is_running = false

pub live known = @drill.latest_briefing()
pub live projection = @known.project(@plan)

// A watch that has been committed stays as it was.
pub fn set_gates(watch: Watch, gates: Gates) {
  if watch >= @drill.plans.size and @plan[watch] != gates { @plan[watch] = gates }
}

pub fn adopt(advised: Plan) {
  for watch, gates in advised { set_gates(watch, gates) }
}

pub fn commit() {
  @drill.commit(@plan)
  if @drill.is_over() { pause() }
}

pub fn run_or_pause() { @is_running = not @is_running and not @drill.is_over() }
pub fn pause() { @is_running = false }

// Commits the plan a watch at a time, and stops when new forecasts raise the risk. Each watch gets
// its full time on the screen, even if the one before was committed by hand.
task run_the_clock {
  run while @is_running
  restart on @drill.plans.size

  await sleep(time_per_watch)
  before = @projection.risk
  commit()
  if @projection.risk > before {
    pause()
    toasts.show("Paused, as the risk rose from {before} to {@projection.risk}.", kind: :warning)
  }
}
