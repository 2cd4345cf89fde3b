// Goes back to one decision, and shows it beside the forecasts that the operator had then.
import widgets/tabs
import widgets/tooltips
import ../rules/review { Review }
import ../rules/schedule { Watch, hours_per_watch }
import ../session
import ../words
import ./charts { Charts }
import ./planner { Planner }
import ./risk { Risk }
import ./ruling { Ruling }
import ./stamps { Stamps, tabs_id }

pub view Replay(review: Review) {
  var watch: Watch = review.worst_watch()
  var spotlight: Int? = none
  var is_advised = false
  live now = @watch * hours_per_watch
  live judgment = review.judgments[@watch]
  live plan = if @is_advised {
    session.drill.advised_plan(@watch, @judgment.advice)
  } else {
    session.drill.plans[@watch]
  }

  live projection = session.drill.briefings[@watch].project(@plan)

  <Stamps judgments={review.judgments} watch={edit @watch}/>
  <tabs.Panel id={tabs_id} class="desk replay">
    <div class="sidebar">
      <Ruling watch={@watch} judgment={@judgment}/>
      <section class="panel then" aria-label="Risk">
        <h2>"What {words.whose(@is_advised)} plan showed then"</h2>
        <Risk
          now={@now}
          projection={@projection}
          is_advised={@is_advised}
          spotlight={edit @spotlight}
        />
      </section>
    </div>
    <section class="panel" aria-label="Forecasts">
      <header>
        <h2>"The forecasts that you had on {words.watch(@watch)}"</h2>
        <small class="faint">
          "The white line is what really happened. It isn't held against you."
        </small>
      </header>
      <Charts
        now={@now}
        measured={session.drill.ledger}
        projection={@projection}
        spotlight={@spotlight}
      >
        view toolbar() {
          <label class="whose">
            <input type="checkbox" role="switch" checked={edit @is_advised}/>
            "Show the adviser's plan"
          </label>
        }
        <Planner
          plan={@plan}
          current={@watch}
          can_warn={session.drill.briefings[@watch].ledger.can_warn()}
          is_locked={true}
          is_advised={@is_advised}
        />
      </Charts>
    </section>
  </tabs.Panel>

  // A tooltip keeps the words that it opened with, so it goes when another plan is shown.
  <tooltips.Tooltips key={(@watch, @is_advised)}/>
}
