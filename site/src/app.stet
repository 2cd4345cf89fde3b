import icons { Icon }
import ./session
import ./views/charts { Charts }
import ./views/planner { Planner }
import ./words

view Page() {
  <div class="app">
    <header class="masthead">
      <h1><Icon name={icons.dam}/>"Reservoir Before the Storm"</h1>
      <p class="clock">{words.moment(session.drill.ledger.hours.size)}</p>
      <button class="primary" on.click={session.commit()}>"Commit 6 hours"</button>
    </header>
    <main class="panel">
      <Charts
        now={session.known.now()}
        measured={session.known.ledger}
        projection={session.projection}
      >
        <Planner
          plan={session.plan}
          current={session.known.watch()}
          on.set={session.set_gates(value.watch, value.gates)}
        />
      </Charts>
    </main>
  </div>
}
