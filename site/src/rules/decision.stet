// What one watch settles, and the choices that there are about it.
import ./dam { Gates, gate_count }

// How many gates are open in the watch, and whether the town is warned in it.
pub data Decision { gates: Gates, warns: Bool }

// Each number of gates without a warning in this watch, and then with one, if it can be given.
pub fn shortlist(can_warn: Bool) -> List<Decision> {
  claim result.size == shortlist_size(can_warn)
  claim every i, each in result { i == place(each) }

  ways = gate_count + 1
  count = if can_warn { 2 * ways } else { ways }
  List.filled_by(count, i => Decision { gates: i % ways, warns: i >= ways })
}

// There are seven ways to open 0 to 6 gates. These two write that out, so that a slip in the code's
// count can't drop a decision from the claims too.
pub spec fn shortlist_size(can_warn: Bool) -> Int {
  if can_warn { 14 } else { 7 }
}

pub spec fn place(decision: Decision) -> Int {
  decision.gates + if decision.warns { 7 } else { 0 }
}
