// Compares some costs, with each split into flood damage, summer water and false alarms.
import ../rules/cost { Cost }
import ../words

pub data Bar { key label: Text, cost: Cost, is_yours: Bool = false }

pub view CostBars(title: Str, bars: List<Bar>) {
  live longest = max(bars.map(bar => bar.cost.total()).max() else 0, 1)

  <figure class="cost-bars">
    <figcaption>
      <b>{title}</b>
      <span>
        <span class="flood">"■ flooding"</span>" "<span class="summer">"■ summer water"</span>" "
        <span class="false-alarm">"■ false alarms"</span>
      </span>
    </figcaption>
    <dl>
      for bar in bars {
        split = "{words.dollars(bar.cost.flood)} of flooding, {words.dollars(bar.cost.water)} of summer water "
          + "and {words.dollars(bar.cost.false_alarm)} of false alarms"
        <div class.yours={bar.is_yours}>
          <dt>{bar.label}</dt>
          <dd class="track" tabindex="0" data-tip={split}>
            <i class="flood" style.width="{F64(bar.cost.flood) * 100.0 / F64(@longest)}%"></i>
            <i class="summer" style.width="{F64(bar.cost.water) * 100.0 / F64(@longest)}%"></i>
            <i
              class="false-alarm"
              style.width="{F64(bar.cost.false_alarm) * 100.0 / F64(@longest)}%"
            ></i>
            <span class="sr-only">{split}</span>
          </dd>
          <dd class="total">{words.dollars(bar.cost.total())}</dd>
        </div>
      }
    </dl>
  </figure>
}
