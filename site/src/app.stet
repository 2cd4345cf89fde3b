import icons { Icon }
import widgets/toasts
import widgets/tooltips
import ./session
import ./views/debrief { Debrief }
import ./views/desk { Desk }
import ./words

view Page() {
  <div class="app">
    <header class="masthead">
      <h1><Icon name={icons.dam}/>"Reservoir Before the Storm"</h1>
      <p class="clock">{words.moment(session.drill.ledger.hours.size)}</p>
    </header>
    if session.drill.is_over() { <Debrief/> } else { <Desk/> }
    <toasts.ToastList/>
    <tooltips.Tooltips/>
  </div>
}
