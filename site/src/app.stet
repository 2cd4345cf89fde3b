import icons { Icon }
import widgets/shortcuts
import widgets/toasts
import ./commands
import ./rules/ledger { starting_amount }
import ./session
import ./views/debrief { Debrief }
import ./views/desk { Desk }
import ./views/help { Help }
import ./views/storms { StormPicker }
import ./words

type Overlay = help | storms

var overlay: Overlay? = none

// The clock never runs behind a dialog.
fn show(wanted: Overlay) {
  session.pause()
  @overlay = wanted
}

view Page() {
  var listener = shortcuts.Listener()

  // A commit can't be undone, so a key that's held down counts only once.
  fn hear(event: KeyEvent) {
    if event.repeat { return }
    if @listener.press(event, commands.all) is some(order) { commands.carry_out(order) }
  }

  <div class="app" on.keydown={hear(event)}>
    <Masthead/>
    if session.drill.is_over() { <Debrief/> } else { <Desk/> }
    if @overlay is some(:help) { <Help on.close={@overlay = none}/> }
    if @overlay is some(:storms) { <StormPicker on.close={@overlay = none}/> }
    <toasts.ToastList/>
  </div>
}

view Masthead() {
  live is_over = session.drill.is_over()

  <header class="masthead">
    <h1><Icon name={icons.dam}/>"Reservoir Before the Storm"</h1>
    <p class="row">
      <span class="storm-name">{storms.title(session.drill.number)}</span>
      <span class="clock">{words.moment(session.drill.ledger.hours.size)}</span>
    </p>
    if not @is_over {
      <p class="mission">
        "Keep the town dry, and end the week {words.percent_full(starting_amount)} full."
      </p>
    }
    <nav>
      <button class="ghost small" on.click={show(:help)}>
        <Icon name={icons.info}/>"How it works"
      </button>
      <button
        class="small"
        class.primary={@is_over}
        class.ghost={not @is_over}
        on.click={show(:storms)}
      >
        <Icon name={icons.cloud_rain}/>"Choose a storm"
      </button>
    </nav>
  </header>
}
