// The screen that follows a drill.
import ../rules/cost { Outcome, cost_of, given_away }
import ../rules/drill { Drill }
import ../rules/judgment { Judgment }
import ../rules/ledger { Ledger }
import ../rules/review { Review }
import ../rules/schedule { watch_count }
import ../session
import ../words
import ./account { Account }
import ./cost_bars { Bar, CostBars }
import ./replay { Replay }
import ./valley { Valley }

pub view Debrief() {
  var judged = 0
  var finished: Review? = none

  // The adviser also runs the storm for itself, as blind as the operator was. All of this takes a
  // few seconds, so it's done a watch at a time.
  task write_review {
    var judgments = List<Judgment>(), advised = Drill(session.drill.number)
    for watch in 0..watch_count {
      await sleep(1ms)
      judgments.push(session.drill.judgment(watch))
      advised.commit(advised.advice().best.plan)
      @judged = judgments.size
    }

    @finished = Review(judgments, session.drill.ledger, advised.ledger)
  }

  <main class="debrief">
    if @finished is some(finished) {
      <Summary review={finished} ledger={session.drill.ledger}/>
      <Replay review={finished}/>
    } else {
      <label class="waiting">
        "The storm has passed. Weighing your decisions…"
        <progress max={watch_count} value={@judged}></progress>
      </label>
    }
  </main>
}

view Summary(review: Review, ledger: Ledger) {
  live unavoidable = ledger.side_floodwater()
  live bars: List<Bar> = [
    Bar { label: "You", cost: review.bill, is_yours: true },
    Bar { label: "The adviser", cost: review.advised },
    Bar { label: "Gates left shut", cost: review.untouched },
    Bar { label: "With hindsight", cost: review.hindsight },
  ]

  <div class="desk summary">
    <Valley ledger={ledger} gates={0}/>
    <section class="panel" aria-label="Verdict">
      <div class="halves">
        <div class="verdict">
          <h2 tabindex="-1" autofocus>{review.verdict().headline}</h2>
          <p>{outcome(ledger)}</p>
          if warning_report(ledger) is some(report) { <p class="notice">{report}</p> }
          if @unavoidable > 0 {
            <p>
              "The side river alone put {@unavoidable.with_commas()} ML over the banks, "
              "so no gate plan could have kept the town dry."
            </p>
          }
          <p>
            "By the forecasts that you had, {review.sound_count()} of your {watch_count} decisions held up."
            if review.regret() > 0 {
              " The rest added {words.dollars(review.regret())} to the expected cost."
            }
          </p>
        </div>
        <CostBars title="What this storm cost" bars={@bars}/>
      </div>
      <Account ledger={ledger}/>
    </section>
  </div>
}

fn outcome(ledger: Ledger) -> Text {
  (floodwater, lost) = (ledger.floodwater(), given_away(ledger.stored))
  town: Text = if floodwater > 0 {
    "{floodwater.with_commas()} ML flooded the town"
  } else {
    "The town stayed dry"
  }

  summer: Text = if lost > 0 { "{lost.with_commas()} ML of" } else { "no" }
  "{town}, and {summer} summer water was given away."
}

// There's nothing to tell of a town that was neither warned nor flooded.
fn warning_report(ledger: Ledger) -> Text? {
  if ledger.floodwater() == 0 {
    if ledger.warning is none { return none }
    return "The warning was a false alarm, and cost {words.dollars(cost_of(ledger).false_alarm)}."
  }

  notice = Outcome(ledger).notice(ledger.warning)
  if notice == 0 { return "The town flooded with no warning." }
  "The town had {notice.with_noun("hour", "hours")} of warning."
}
