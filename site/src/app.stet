import icons { Icon }
import widgets/toasts
import widgets/tooltips
import ./session
import ./views/debrief { Debrief }
import ./views/desk { Desk }
import ./views/storms { StormPicker }
import ./words

var is_choosing = false

fn choose_storm() {
  session.pause()
  @is_choosing = true
}

view Page() {
  <div class="app">
    <header class="masthead">
      <h1><Icon name={icons.dam}/>"Reservoir Before the Storm"</h1>
      <p class="storm-name">{storms.title(session.drill.number)}</p>
      <p class="clock">{words.moment(session.drill.ledger.hours.size)}</p>
      <nav>
        <button
          class={if session.drill.is_over() { "primary small" } else { "ghost small" }}
          on.click={choose_storm()}
        >
          <Icon name={icons.cloud_rain}/>"Choose a storm"
        </button>
      </nav>
    </header>
    if session.drill.is_over() { <Debrief/> } else { <Desk/> }
    if @is_choosing { <StormPicker on.close={@is_choosing = false}/> }
    <toasts.ToastList/>
    <tooltips.Tooltips/>
  </div>
}
