// The review's row of stamps, which grades each decision and picks the one to replay.
import widgets/tabs
import ../rules/judgment { Grade, Judgment }
import ../rules/schedule { Watch, watch_count }
import ../words

// The stamps are tabs, and this ties them to the panel that they control.
pub const tabs_id = "decisions"

const watches: List<Watch> = List.filled_by(watch_count, watch => watch)

pub view Stamps(judgments: List<Judgment>, edit watch: Watch) {
  <header class="heading">
    <h2>"Your decisions, judged by what you knew"</h2>
    <p>
      for grade in Grade.all {
        <span class="grade-{grade.name}">"{symbol(grade)} {grade.label}"</span>
      }
    </p>
  </header>
  <tabs.Tabs
    id={tabs_id}
    class="decisions"
    aria-label="Your decisions"
    items={watches}
    selected={@watch}
    on.select={@watch = value}
  >
    view label(each) { <Stamp watch={each} judgment={judgments[each]}/> }
  </tabs.Tabs>
}

view Stamp(watch: Watch, judgment: Judgment) {
  <span class="stamp grade-{judgment.grade().name}">
    <small>{words.watch(watch)}</small>
    <b aria-hidden="true">{symbol(judgment.grade())}</b>
    <span class="sr-only">", {judgment.grade().label}"</span>
  </span>
}

table symbol(grade: Grade) -> Str {
  :sound    => "✓"
  :held     => "▲"
  :released => "▼"
  :silent   => "!"
  :alarmist => "✕"
}
