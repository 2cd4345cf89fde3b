import random
import test_tabs { open_tab }
import ../driving { cell, commit, drawn, gate_rows, open_window, planned, point }

with test_tabs

test "a stroke sets every watch that it crosses, until it's let go" {
  tab = open_tab("/")
  point(tab, gate_rows, 1, gates: 2)
  tab.pointer_down()
  point(tab, gate_rows, 5, gates: 2)
  point(tab, gate_rows, 5, gates: 6)
  tab.pointer_up()
  point(tab, gate_rows, 9, gates: 3)
  expect planned(tab) == "02222600000000000000"
}

test "a stroke can't change a watch that has been committed" {
  tab = open_tab("/")
  commit(tab, 2)
  point(tab, gate_rows, 3, gates: 4)
  tab.pointer_down()
  point(tab, gate_rows, 0, gates: 4)
  tab.pointer_up()
  expect planned(tab) == "00440000000000000000"
}

test "a touch that's interrupted isn't joined to the next" {
  tab = open_window(1_280, 800, has_touch: true)
  for watch in [2, 6] {
    (x, y) = cell(tab, gate_rows, watch, gates: 3)
    tab.finger_down(gate_rows, x - 6.0, y)
    tab.finger_move(gate_rows, x + 6.0, y)
    tab.cancel_touch()
  }

  expect planned(tab) == "00300030000000000000"
}

test "the keys set a watch, and the projections follow" {
  tab = open_tab("/")
  for key in ["end", "up", "down"] { tab.press_in("Gates from Mon 06:00", key) }
  tab.press_in("Gates from Mon 12:00", "down")
  expect planned(tab) == "05000000000000000000"
  expect drawn(tab, ".chart-town .future:first-of-type")[6..=13]
    == [60, 1_060, 1_060, 1_060, 1_060, 1_060, 1_060, 60]
  expect drawn(tab, ".chart-reservoir .future:first-of-type")[12] == 114_000 + 1_200 - 6_000
}

test "a second finger doesn't paint over the plan between the two" {
  tab = open_tab("/")
  for i, watch in [2, 16] {
    (x, y) = cell(tab, gate_rows, watch, gates: 3)
    tab.finger_down(gate_rows, x, y, finger: i + 1)
  }

  for finger in [1, 2] { tab.finger_up(finger: finger) }
  expect planned(tab) == "00300000000000003000"
}

test "however many fingers are down, each sets just the watches that it crosses" {
  set_time_limit(8m)
  tab = open_tab("/")
  var rng = random.new(each(1, 2)), touching = Map<Int, Int>(), drawing = Set<Int>()
  for _ in 0..30 {
    // Each finger keeps to its own row, so its number is also the gates that it sets.
    (finger, to) = (1 + rng.below(3), rng.below(20))
    (x, y) = cell(tab, gate_rows, to, gates: finger)
    (before, from) = (planned(tab), touching.get(finger) else to)
    if not touching.has(finger) {
      tab.finger_down(gate_rows, x, y, finger: finger)
      touching[finger] = to
      expect planned(tab) == before
    } else if from != to and rng.below(3) > 0 {
      tab.finger_move(gate_rows, x, y, finger: finger)
      for watch, digit in planned(tab).bytes {
        (is_kept, is_set) = (digit == before[watch], digit.to_digit(10) == finger)
        if watch == from and drawing.has(finger) {
          // A quick finger leaves its first watch before the page hears that it has moved.
          expect is_kept or is_set
        } else {
          expect if min(from, to) <= watch <= max(from, to) { is_set } else { is_kept }
        }
      }

      touching[finger] = to
      drawing.add(finger)
    } else {
      tab.finger_up(finger: finger)
      tapped = "{before[..from]}{finger}{before[from + 1..]}"
      expect planned(tab) == if drawing.has(finger) { before } else { tapped }
      _ = touching.swap_remove(finger)
      _ = drawing.swap_remove(finger)
    }
  }
}

test "right and left set a watch too, and the hint shows just while every gate is shut" {
  (tab, hint) = (open_tab("/"), "Drag across here to plan your releases")
  tab.focus("Gates from Mon 06:00")
  for key in ["right", "right", "right", "left"] { tab.press(key) }
  expect planned(tab) == "02000000000000000000" and not tab.is_visible(hint)
  tab.press("home")
  expect planned(tab) == "00000000000000000000" and tab.is_visible(hint)
}
