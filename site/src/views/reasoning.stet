// The sentences that explain a ruling, by setting the decision beside the adviser's.
import ../rules/adviser { Choice }
import ../rules/cost { Cost }
import ../rules/judgment { Judgment }
import ../words

pub fn reasoning(judgment: Judgment) -> Text {
  (taken, best) = (judgment.taken, judgment.advice.best)

  // Once the town was warned or flooded, there was nothing to say about warning it.
  on_warning: Text = if judgment.opposite is none { "" } else { " and {warning_by(best)}" }
  if taken.decision == best.decision {
    same = "That's just what the adviser would have done."
    if judgment.opposite is none or best.decision.warns { return same }
    return "{same} It would have {warning_by(best)}."
  }

  instead = "The adviser would have opened {words.gates(best.decision.gates)}{on_warning}"
  if judgment.regret() == 0 {
    return "{instead}, but by these forecasts yours was as good."
  }

  extra = words.dollars(judgment.regret())
  if judgment.grade() == :sound {
    return "{instead}, but yours was within {extra}, which is too close to call."
  }

  "{instead}. By these forecasts, your choice meant {trade(taken.cost, best.cost)}, on average."
}

fn warning_by(best: Choice) -> Text {
  if best.decision.warns { return "warned the town then" }
  watch = best.plan.warning else return "planned no warning"
  "planned a warning for {words.watch(watch)}"
}

fn trade(taken: Cost, best: Cost) -> Text {
  differences = [
    (taken.flood - best.flood, "flood damage"),
    (taken.water - best.water, "lost water"),
    (taken.false_alarm - best.false_alarm, "in false alarms"),
  ]
  var parts = List<Text>()
  for (amount, harm) in differences {
    direction = if amount > 0 { "more" } else { "less" }
    if amount != 0 {
      parts.push("{words.dollars(amount.abs())} {direction} {harm}")
    }
  }

  words.series(parts)
}
