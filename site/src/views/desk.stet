// The screen on which a drill is run.
import icons { Icon }
import widgets/tooltips
import ../rules/briefing { forecast_count }
import ../rules/dam { flow_per_gate, gate_count }
import ../rules/schedule { hours_per_watch }
import ../session
import ../words
import ./account { Account }
import ./advice { AdvicePanel }
import ./bulletin { Bulletin }
import ./charts { Charts }
import ./planner { Planner }
import ./risk { Risk }
import ./valley { Valley }

pub view Desk() {
  var spotlight: Int? = none
  live now = session.known.now()

  <main class="desk">
    <div class="sidebar">
      <Valley ledger={session.known.ledger} gates={session.plan.openings[session.known.watch()]}/>
      <section class="panel" aria-label="Risk">
        <Risk now={@now} projection={session.projection} spotlight={edit @spotlight}/>
      </section>
      <Controls/>
      <AdvicePanel/>
      <Bulletin briefings={session.drill.briefings}/>
    </div>
    <section class="panel forecasts" aria-label="Forecasts">
      <Charts
        now={@now}
        measured={session.known.ledger}
        projection={session.projection}
        spotlight={@spotlight}
      >
        <Planner
          plan={session.plan}
          current={session.known.watch()}
          can_warn={session.known.ledger.can_warn()}
          on.set={session.set_gates(value.watch, value.gates)}
          on.warn={session.set_warning(value)}
        />
      </Charts>
      <Account ledger={session.known.ledger}/>
    </section>
  </main>

  // A tooltip keeps the words that it opened with, so it goes when the forecasts or the plan
  // change.
  <tooltips.Tooltips key={(session.drill.number, @now, session.plan)}/>
}

view Controls() {
  live watch = session.known.watch()
  live open = session.plan.openings[@watch]

  <section class="panel controls" aria-label="Gates">
    <header>
      <h2>"Gates open until {words.moment(session.known.now() + hours_per_watch)}"</h2>
      <span class="faint wide-only">"{(@open * flow_per_gate).with_commas()} ML/h"</span>
      <b class="repeated-risk" class.flood={session.projection.risk > 0}>
        "Risk {session.projection.risk} of {forecast_count}"
      </b>
    </header>
    <div class="gates">
      for gates in 0..=gate_count {
        <button
          aria-label="Open {words.gates(gates)}"
          aria-pressed={gates == @open}
          on.click={session.set_gates(@watch, gates)}
        >
          "{gates}"
        </button>
      }
      <WarnButton/>
    </div>
    <div class="actions">
      <button class="primary" on.click={session.commit()}>"Commit {hours_per_watch} hours"</button>
      <button
        data-tip="Commits your plan watch by watch, until the risk rises"
        on.click={session.run_or_pause()}
      >
        if session.is_running {
          <Icon name={icons.pause}/>"Pause"
        } else {
          <Icon name={icons.play}/>"Let it run"
        }
      </button>
    </div>
  </section>
}

view WarnButton() {
  live is_given = session.known.ledger.warning is not none

  <button
    class="warn"
    aria-label={if @is_given { "The town has been warned" } else { "Warn the town now" }}
    aria-pressed={@is_given or session.plan.warning == session.known.watch()}
    disabled={not session.known.ledger.can_warn()}
    on.click={session.toggle_warning_now()}
  >
    <Icon name={icons.siren}/>
    if @is_given { "Warned" } else { "Warn" }
  </button>
}
