// The keyboard shortcuts of a drill.
import widgets/shortcuts { Command }
import ./rules/dam { Gates, gate_count }
import ./rules/schedule { hours_per_watch }
import ./session
import ./words

pub type Order = open(Gates) | warn | commit | run_or_pause

pub const all: List<Command<Order>> = List.filled_by(gate_count + 1, gates => {
  Command { id: Order.open(gates), label: "Open {words.gates(gates)}", keys: "{gates}" }
})
  + [
    Command { id: Order.warn, label: "Set or clear this watch's warning", keys: "w" },
    Command { id: Order.commit, label: "Commit {hours_per_watch} hours", keys: "c" },
    Command { id: Order.run_or_pause, label: "Run or pause", keys: "r" },
  ]

pub fn carry_out(order: Order) {
  match order {
    :open(gates) => session.set_gates(session.known.watch(), gates)
    :warn => session.toggle_warning_now()
    :commit => session.commit()
    :run_or_pause => session.run_or_pause()
  }
}
