// The dialog for choosing the next storm, which is also the logbook.
import widgets/dialog
import ../rules/drill { StormNumber }
import ../saving
import ../session
import ../words

// Each of these teaches something different, and its name gives no hint of what.
const course: List<(StormNumber, Text)> = [
  (saving.first_storm, "Agnes"),
  (22, "Bram"),
  (23, "Cora"),
  (36, "Dev"),
  (8, "Edda"),
  (35, "Finn"),
]

pub fn title(number: StormNumber) -> Text {
  if course.first_where(storm => storm.0 == number) is some((_, name)) {
    "Storm {name}"
  } else {
    "Storm {number}"
  }
}

pub view StormPicker(on.close) {
  var typed: StormNumber? = none
  live named = course.map(storm => storm.0)
  live numbers = @named + saving.entries.map(entry => entry.number).filter(it => not @named.has(it))

  fn choose(number: StormNumber) {
    session.start(number)
    on.close()
  }

  <dialog.Dialog class="picker" aria-label="Choose a storm" on.close={on.close()}>
    <div class="stack">
      <h2>"Choose a storm"</h2>
      if session.is_partway {
        <p class="warning">"This ends the drill that you're partway through."</p>
      }
      <div class="storms">
        for number in @numbers {
          <button class="plain storm" on.click={choose(number)}>
            <b>{title(number)}</b>
            <small>{record(number)}</small>
          </button>
        }
      </div>
      <form on.submit={if @typed is some(number) { choose(number) }}>
        <label>
          "Or a storm by its number"
          <input inputmode="numeric" placeholder="1 to 9999" value={edit @typed}/>
          <small>"A friend who types the same number gets the same storm."</small>
        </label>
        <footer>
          <button type="button" class="ghost" on.click={on.close()}>"Cancel"</button>
          <button type="button" on.click={choose(100 + Random.below(9_900))}>"Surprise me"</button>
          <button class="primary" disabled={@typed is none}>"Start"</button>
        </footer>
      </form>
    </div>
  </dialog.Dialog>
}

fn record(number: StormNumber) -> Text {
  entry = saving.entries.first_where(it => it.number == number) else return "Not run yet"
  first = "First run {words.dollars(entry.first_cost)}"
  if entry.least_cost == entry.first_cost {
    first
  } else {
    "{first}, best {words.dollars(entry.least_cost)}"
  }
}
