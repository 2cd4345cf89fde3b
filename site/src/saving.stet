// What's kept in the browser. Each tab has its own drill, and they all share the logbook.
import json { Json }
import storage
import ./rules/drill { StormNumber }
import ./rules/ledger { GatePlan, Plan, steady_gates }
import ./rules/schedule { Watch }

pub const first_storm = 28

// A drill is saved as its decisions, and restored by making them again. So no saved text can bring
// back a ledger that doesn't balance. Each plan's warning is beside its gates, since older saves
// have only the gates.
pub data Progress {
  number: StormNumber,
  committed: List<GatePlan> = [],
  committed_warnings: List<Watch?> = [],
  plan: GatePlan = steady_gates(0),
  warning: Watch? = none,
}

pub Progress is Json

pub fn Progress.committed_plan(self, watch: Int) -> Plan {
  Plan { openings: @committed[watch], warning: @committed_warnings.get(watch) else none }
}

pub fn Progress.drawn_plan(self) -> Plan { Plan { openings: @plan, warning: @warning } }

// The first attempt is the one that counts, since after it the storm is no longer a secret.
pub data Entry { number: StormNumber, first_cost: Size, least_cost: Size }
pub Entry is Json

live tab_progress = storage.slot("drill", Progress { number: first_storm }, area: :session)
live latest_progress = storage.slot("latest_drill", Progress { number: first_storm })
live logbook = storage.slot("logbook", List<Entry>())

// A tab's own save goes when it's closed, so a new tab takes up the drill that was last changed.
live is_new_tab = @tab_progress.found is none and not @tab_progress.is_unreadable
pub live progress = if @is_new_tab { @latest_progress.value } else { @tab_progress.value }
pub live entries = @logbook.value

// From then on the drill is this tab's, whatever the others go on to do.
task take_up_drill {
  if @is_new_tab { @tab_progress.set(@progress) }
}

pub fn keep(latest: Progress) {
  @tab_progress.set(latest)
  @latest_progress.set(latest)
}

pub fn log(number: StormNumber, cost: Size) {
  @logbook.change(all => {
    for edit entry in all {
      if entry.number == number {
        entry.least_cost = min(entry.least_cost, cost)
        return
      }
    }

    all.push(Entry { number, first_cost: cost, least_cost: cost })
  })
}
