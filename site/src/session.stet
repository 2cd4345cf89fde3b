// The drill that's on the screen, and the plan that the operator is drawing for it.
import widgets/toasts
import ./rules/dam { Gates }
import ./rules/schedule { Watch }
import ./rules/drill { Drill, StormNumber }
import ./rules/cost { cost_of }
import ./saving { Progress }
import ./rules/ledger { Plan, steady_plan }

const time_per_watch = 1500ms

pub var drill = restored(saving.progress)
pub var plan = @drill.with_real_past(saving.progress.drawn_plan())
pub var is_running = false

pub live known = @drill.latest_briefing()
pub live projection = @known.project(@plan)

pub live is_partway =
  not @drill.is_over() and (@drill.watches_committed() > 0 or @plan != steady_plan(0))

fn restored(progress: Progress) -> Drill {
  var replayed = Drill(progress.number)
  for watch in 0..progress.committed.size { replayed.commit(progress.committed_plan(watch)) }
  replayed
}

fn save() {
  saving.keep(Progress {
    number: @drill.number,
    committed: @drill.plans.map(each => each.openings),
    committed_warnings: @drill.plans.map(each => each.warning),
    plan: @plan.openings,
    warning: @plan.warning,
  })
}

pub fn start(number: StormNumber) {
  pause()
  @drill = Drill(number)
  @plan = steady_plan(0)
  save()
}

// A watch that has been committed stays as it was.
pub fn set_gates(watch: Watch, gates: Gates) {
  if watch < @drill.watches_committed() or @plan.openings[watch] == gates { return }
  @plan.openings[watch] = gates
  save()
}

// This does nothing if the town has been warned or flooded, or if that watch has been committed.
pub fn set_warning(warning: Watch?) {
  if @drill.ledger.standing_warning(warning) != warning or @plan.warning == warning { return }
  @plan.warning = warning
  save()
}

pub fn toggle_warning_now() {
  watch = @known.watch()
  set_warning(if @plan.warning == watch { none } else { watch })
}

pub fn adopt(advised: Plan) {
  for watch, gates in advised.openings { set_gates(watch, gates) }
  set_warning(advised.warning)
}

pub fn commit() {
  if @drill.is_over() { return }
  before = @projection.risk
  @drill.commit(@plan)

  // A flood drops a warning that was only planned.
  @plan = @drill.with_real_past(@plan)
  save()
  if @drill.is_over() {
    pause()
    saving.log(@drill.number, cost_of(@drill.ledger).total())
  } else if @is_running and @projection.risk > before {
    pause()
    toasts.show("Paused, as the risk rose from {before} to {@projection.risk}.", kind: :warning)
  }
}

pub fn run_or_pause() { @is_running = not @is_running and not @drill.is_over() }
pub fn pause() { @is_running = false }

// Commits the plan a watch at a time. Each watch gets its full time on the screen, even if the one
// before was committed by hand.
task run_the_clock {
  run while @is_running
  restart on @drill.watches_committed()

  await sleep(time_per_watch)
  commit()
}
