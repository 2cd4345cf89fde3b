// How the page writes times and amounts.
import ./rules/dam { capacity }

const days: List<Text> = ["Mon", "Tue", "Wed", "Thu", "Fri", "Sat"]

pub fn day(hour: Int) -> Text { days[hour / 24] }
pub fn moment(hour: Int) -> Text { "{day(hour)} {(hour % 24).zero_pad(2)}:00" }

expect moment(78) == "Thu 06:00" and moment(120) == "Sat 00:00"

// This rounds down, so that only a full reservoir reads 100%.
pub fn percent_full(stored: Int) -> Text { "{stored * 100 / capacity}%" }

expect percent_full(119_999) == "99%" and percent_full(120_000) == "100%"
