import widgets/dialog
import widgets/shortcuts { KeyCaps }
import ../rules/cost { damage_per_megaliter, evacuation_cost, price_per_megaliter }
import ../rules/dam { bank_limit }
import ../rules/ledger { starting_amount }
import ../words

pub view Help(on.close) {
  <dialog.Dialog class="help" aria-label="How it works" on.close={on.close()}>
    <div class="stack">
      <h2 tabindex="-1" autofocus>"How it works"</h2>
      <p>
        "You run a dam that's nearly full, and a storm is due on Thursday. Make too little room, and "
        "it spills into the town. Make too much, and the summer's water is gone."
      </p>
      <ol>
        <li>
          <b>"Read the fan. "</b>
          "Each thin line is one of twenty equally likely forecasts, and it's "
          <span class="flood">"red"</span>
          " if your plan would flood the town. The real storm is none of them, and may fall outside them all."
        </li>
        <li>
          <b>"Draw a plan. "</b>
          "Drag across the gate plan. The side river joins below the dam, so leave it room when it peaks."
        </li>
        <li>
          <b>"Commit six hours. "</b>
          "That water can't be called back. New forecasts come, and you can redraw the rest."
        </li>
        <li>
          <b>"Face the review. "</b>
          "Each decision is judged by the forecasts that you had then, and not by your luck."
        </li>
      </ol>
      <p>
        <b class="flood">"A flood "</b>
        "is any flow over {bank_limit.with_commas()} megaliters an hour (ML/h) at the town. It costs "
        "{words.dollars(evacuation_cost)} to evacuate, once, and ${damage_per_megaliter} for each ML over the banks. "
        <b class="summer">"Summer water "</b>
        "costs ${price_per_megaliter} for each ML that you end below {words.percent_full(starting_amount)}."
      </p>
      <p class="faint wide-only">
        <KeyCaps keys="0"/>" to "<KeyCaps keys="6"/>" set the gates, "
        <KeyCaps keys="c"/>" commits, and "<KeyCaps keys="r"/>" runs or pauses the clock. "
        "Tab to the row of days, and the arrow keys read the charts hour by hour."
      </p>
      <button class="primary" on.click={on.close()}>"Back to the dam"</button>
    </div>
  </dialog.Dialog>
}
