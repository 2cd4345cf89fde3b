// How the page writes times and amounts.
import ./rules/dam { capacity }
import ./rules/schedule { Watch, hours_per_watch }

const days: List<Text> = ["Mon", "Tue", "Wed", "Thu", "Fri", "Sat"]

pub fn day(hour: Int) -> Text { days[hour / 24] }
pub fn moment(hour: Int) -> Text { "{day(hour)} {(hour % 24).zero_pad(2)}:00" }
pub fn watch(index: Watch) -> Text { moment(index * hours_per_watch) }

expect moment(78) == "Thu 06:00" and moment(120) == "Sat 00:00"

// This rounds down, so that only a full reservoir reads 100%.
pub fn percent_full(stored: Int) -> Text { "{stored * 100 / capacity}%" }

expect percent_full(119_999) == "99%" and percent_full(120_000) == "100%"

pub fn gates(count: Int) -> Text { count.with_noun("gate", "gates") }

pub fn whose(is_advised: Bool) -> Text {
  if is_advised { "the adviser's" } else { "your" }
}

pub fn series(items: [Text]) -> Text {
  if items.size <= 2 { return items.join(" and ") }
  last = items.size - 1
  "{items[..last].join(", ")} and {items[last]}"
}

expect [series(["A"]), series(["A", "B"]), series(["A", "B", "C"])]
  == ["A", "A and B", "A, B and C"]

pub fn dollars(amount: Int) -> Text {
  require amount >= 0

  if amount < 1_000 { return "${amount}" }
  thousands = (amount + 500) / 1_000
  if thousands < 1_000 { return "${thousands}k" }
  hundredths = (amount + 5_000) / 10_000
  "${hundredths / 100}.{(hundredths % 100).zero_pad(2)}M"
}

expect [0, 800, 240_499, 999_500, 12_045_000].map(dollars)
  == ["$0", "$800", "$240k", "$1.00M", "$12.05M"]
