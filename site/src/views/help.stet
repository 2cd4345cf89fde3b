import widgets/dialog
import widgets/shortcuts { KeyCaps }
import ../rules/cost {
  damage_per_megaliter, evacuation_cost, false_alarm_per_hour, most_useful_notice,
  price_per_megaliter, saving_per_hour_of_notice,
}
import ../rules/dam { bank_limit }
import ../rules/ledger { starting_amount }
import ../words

pub view Help(on.close) {
  <dialog.Dialog class="help" aria-label="How it works" on.close={on.close()}>
    <div class="stack">
      <h2 tabindex="-1" autofocus>"How it works"</h2>
      <p>
        "You run a dam that's nearly full, and a storm is due on Thursday. Make too little room, and "
        "it spills into the town. Make too much, and the summer's water is gone."
      </p>
      <ol>
        <li>
          <b>"Read the fan. "</b>
          "Each thin line is one of twenty equally likely forecasts, and it's "
          <span class="flood">"red"</span>
          " if your plan would flood the town. The real storm is none of them, and may fall outside them all."
        </li>
        <li>
          <b>"Draw a plan. "</b>
          "Drag across the gate plan. The side river joins below the dam, so leave it room when it peaks."
        </li>
        <li>
          <b>"Decide when to warn. "</b>
          "Pick a watch in the row under the gates, or press Warn for this one. "
          "You get one warning, and only before the town floods."
        </li>
        <li>
          <b>"Commit six hours. "</b>
          "That water can't be called back, and nor can a warning. New forecasts come, and you can redraw the rest."
        </li>
        <li>
          <b>"Face the review. "</b>
          "Each decision is judged by the forecasts that you had then, and not by your luck. "
          "Switch on “Show the adviser's plan” to see what it would have done in your place."
        </li>
      </ol>
      <p>
        <b class="flood">"A flood "</b>
        "is any flow over {bank_limit.with_commas()} megaliters an hour (ML/h) at the town. It costs "
        "{words.dollars(evacuation_cost)} to evacuate, once, and ${damage_per_megaliter} for each ML over the banks. "
        <b class="summer">"Summer water "</b>
        "costs ${price_per_megaliter} for each ML that you end below {words.percent_full(starting_amount)}."
      </p>
      <p>
        <b class="false-alarm">"A warning "</b>
        "moves no water. If the town floods, it's free, and each hour of notice, up to {most_useful_notice}, "
        "takes {words.dollars(saving_per_hour_of_notice)} off the evacuation. If the town stays dry all week, "
        "it's a false alarm, and costs ${false_alarm_per_hour.with_commas()} for each hour from the warning "
        "to the end. All three costs are shown as averages over the forecasts."
      </p>
      <p class="faint wide-only">
        <KeyCaps keys="0"/>" to "<KeyCaps keys="6"/>" set the gates, "
        <KeyCaps keys="w"/>" sets or clears this watch's warning, "
        <KeyCaps keys="c"/>" commits, and "<KeyCaps keys="r"/>" runs or pauses the clock. "
        "Tab to the row of days, and the arrow keys read the charts hour by hour. "
        "In the warning's row they move it, and Enter places or removes it."
      </p>
      <button class="primary" on.click={on.close()}>"Back to the dam"</button>
    </div>
  </dialog.Dialog>
}
