// What a finger does on the planner and in the warning's row, and how a mouse differs.
import random { Rng }
import test_tabs { BrowserTab, css, open_tab }
import ../driving {
  cell, gate_rows, open_window, planned, point, scroll_to, scrolled, use_advice, warning,
  warning_row,
}

with test_tabs

fn open_phone(name: Str = "phone") -> BrowserTab {
  open_window(390, 800, has_touch: true, browser: name)
}

// Slides a finger that's down, in short legs. On a busy machine Chromium's scroll can miss a move
// or two, so they're kept too small to matter. A point is measured from the target, which scrolls
// too.
fn swipe(tab: BrowserTab, target: Str, from: (F64, F64), across: F64, up: F64) {
  top = scrolled(tab)
  for leg in 1..=5 {
    part = F64(leg) / 5.0
    tab.finger_move(target, from.0 + across * part, from.1 - up * part + scrolled(tab) - top)
  }
}

test "a swipe up from the planner or the warning's row scrolls, and changes nothing" {
  set_time_limit(8m)
  tab = open_phone()
  use_advice(tab)
  for (target, watch) in [(gate_rows, 14), (warning_row, 16)] {
    scroll_to(tab, target, 450.0)
    ((x, y), before) = (cell(tab, target, watch), scrolled(tab))
    tab.finger_down(target, x, y)
    swipe(tab, target, (x, y), 15.0, 250.0)
    tab.finger_up()
    expect (planned(tab), warning(tab)) == ("44444444420000000000", "Planned for Wed 18:00")
    expect scrolled(tab) > before + 200.0
  }

  tab.reload()
  expect (planned(tab), warning(tab)) == ("44444444420000000000", "Planned for Wed 18:00")
}

test "a finger draws sideways and taps, and a mouse draws straight up too" {
  tab = open_phone()
  scroll_to(tab, gate_rows, 300.0)
  ((x, y), before) = (cell(tab, gate_rows, 0, gates: 4), scrolled(tab))
  tab.finger_down(gate_rows, x, y)
  tab.finger_move(gate_rows, cell(tab, gate_rows, 8).0, y)
  tab.finger_up()
  expect planned(tab) == "44444444400000000000" and tab.texts(css(".risk strong")) == ["8 of 20"]
  expect scrolled(tab) == before

  second_gate = cell(tab, gate_rows, 9, gates: 2)
  tab.finger_down(gate_rows, second_gate.0, second_gate.1)
  expect planned(tab) == "44444444400000000000"
  tab.finger_up()
  expect planned(tab) == "44444444420000000000" and tab.texts(css(".risk strong")) == ["7 of 20"]

  point(tab, gate_rows, 14)
  tab.pointer_down()
  tab.point_at(gate_rows, cell(tab, gate_rows, 14).0, -30.0)
  tab.pointer_up()
  expect planned(tab) == "44444444420000600000"
}

fn drawing(tab: BrowserTab) -> (Text, Text) { (planned(tab), warning(tab)) }

type Start = sideways | upright | diagonal

// The first leg of a stroke. The shortest end before the browser has chosen whether to scroll.
fn first_leg(start: Start, edit rng: Rng) -> (F64, F64) {
  degrees = match start {
    :sideways => rng.below(31)
    :diagonal => 41 + rng.below(9)
    :upright => 60 + rng.below(31)
  }

  (angle, length) = (F64(degrees) * 3.14159 / 180.0, [12.0, 14.0, 20.0, 60.0][rng.below(4)])
  (
    length * angle.cos() * [-1.0, 1.0][rng.below(2)],
    length * angle.sin() * [-1.0, 1.0][rng.below(2)],
  )
}

// This takes eight moves to each point, as a finger does.
fn draw_by_mouse(tab: BrowserTab, target: Str, path: [(F64, F64)]) {
  tab.point_at(target, path[0].0, path[0].1)
  tab.pointer_down()
  for leg in 1..path.size {
    (from, to) = (path[leg - 1], path[leg])
    for step in 1..=8 {
      part = F64(step) / 8.0
      tab.point_at(target, from.0 + (to.0 - from.0) * part, from.1 + (to.1 - from.1) * part)
    }
  }

  tab.pointer_up()
}

test "how a finger sets off decides whether it scrolls or draws, and it never does both" {
  set_time_limit(8m)
  (target, start) = (each(gate_rows, warning_row), each(Start.all))
  (tab, by_mouse) = (open_phone(), open_phone(name: "mouse"))
  scroll_to(by_mouse, target, 350.0)
  var rng = random.new(Int(start))
  for _ in 0..8 {
    scroll_to(tab, target, 350.0)
    (x, y) = cell(tab, target, 4 + rng.below(12), gates: rng.below(7))
    (dx, dy) = first_leg(start, edit rng)

    // It then goes far up or down, and anywhere across.
    last = (F64(rng.below(300)), y + [-200.0, 200.0][rng.below(2)])
    path = [(x, y), (x + dx, y + dy), last]
    (before, top) = (drawing(tab), scrolled(tab))
    tab.finger_down(target, x, y)
    for (across, down) in path[1..] { tab.finger_move(target, across, down) }
    if rng.below(4) == 0 { tab.cancel_touch() } else { tab.finger_up() }

    (has_drawn, has_scrolled) = (drawing(tab) != before, scrolled(tab) != top)
    match start {
      :sideways => {
        draw_by_mouse(by_mouse, target, path)
        expect drawing(tab) == drawing(by_mouse) and not has_scrolled
      }
      :upright => { expect has_scrolled and not has_drawn }
      :diagonal => { expect not (has_drawn and has_scrolled) }
    }
  }
}

test "a shaky tap counts once it lifts, unless it's interrupted or has set off up or down" {
  (tab, target) = (open_phone(), each(gate_rows, warning_row))
  scroll_to(tab, target, 350.0)
  ((x, y), blank) = (cell(tab, target, 5, gates: 3), drawing(tab))
  tab.finger_down(target, x, y)
  tab.cancel_touch()
  expect drawing(tab) == blank

  tab.finger_down(target, x, y)
  tab.finger_move(target, x, y - 12.0)
  tab.finger_up()
  expect drawing(tab) == blank

  tab.finger_down(target, x, y)
  tab.finger_move(target, x + 4.0, y - 2.0)
  expect drawing(tab) == blank
  tab.finger_up()
  expect drawing(tab)
    == if target == gate_rows {
      ("00000300000000000000", blank.1)
    } else {
      (blank.0, "Planned for Tue 06:00")
    }
}

test "a swipe up still scrolls if it begins with a shake across a cell's edge" {
  (tab, target) = (open_phone(), each(gate_rows, warning_row))
  scroll_to(tab, target, 350.0)
  ((x, y), blank, top) = (cell(tab, target, 5, gates: 3), drawing(tab), scrolled(tab))
  tab.finger_down(target, x + 5.0, y)
  tab.finger_move(target, x + 11.0, y)
  swipe(tab, target, (x + 11.0, y), 0.0, 200.0)
  tab.finger_up()
  expect drawing(tab) == blank and scrolled(tab) > top + 150.0
}

test "a finger that drags the siren itself off its cell doesn't go on to scroll" {
  tab = open_phone()
  scroll_to(tab, warning_row, 350.0)
  tab.tap("Warn on Tue 06:00")
  ((x, y), top) = (cell(tab, warning_row, 5), scrolled(tab))
  tab.finger_down(warning_row, x, y)
  tab.finger_move(warning_row, x + 11.0, y)
  tab.finger_move(warning_row, x + 11.0, y - 200.0)
  tab.finger_up()
  expect warning(tab) == "Planned for Tue 12:00" and scrolled(tab) == top
}

test "a finger that lands while another is scrolling isn't a tap" {
  tab = open_phone()
  scroll_to(tab, gate_rows, 350.0)
  ((x, y), top) = (cell(tab, gate_rows, 5, gates: 3), scrolled(tab))
  tab.finger_down(css(".chart-side"), 20.0, 60.0)
  tab.finger_move(css(".chart-side"), 20.0, 0.0)
  tab.finger_down(gate_rows, x, y, finger: 2)
  for finger in [2, 1] { tab.finger_up(finger: finger) }
  expect planned(tab) == "00000000000000000000" and scrolled(tab) > top

  tab.finger_down(gate_rows, x, y)
  tab.finger_up()
  expect planned(tab) == "00000300000000000000"
}

test "a right click starts no stroke, on the planner or in the warning's row" {
  tab = open_tab("/")
  for (clicked, target) in [(gate_rows, gate_rows), ("Warn on Tue 00:00", warning_row)] {
    tab.right_click(clicked)
    for watch in [4, 10, 16] { point(tab, target, watch, gates: 3) }
  }

  expect drawing(tab) == ("00000000000000000000", "Pick a watch to warn the town")
}

test "a touch that's interrupted isn't joined to the next" {
  tab = open_window(1_280, 800, has_touch: true)
  for watch in [2, 6] {
    (x, y) = cell(tab, gate_rows, watch, gates: 3)
    tab.finger_down(gate_rows, x - 6.0, y)
    tab.finger_move(gate_rows, x + 6.0, y)
    tab.cancel_touch()
  }

  expect planned(tab) == "00300030000000000000"
}

test "a second finger doesn't paint over the plan between the two" {
  tab = open_tab("/")
  for i, watch in [2, 16] {
    (x, y) = cell(tab, gate_rows, watch, gates: 3)
    tab.finger_down(gate_rows, x, y, finger: i + 1)
  }

  for finger in [1, 2] { tab.finger_up(finger: finger) }
  expect planned(tab) == "00300000000000003000"
}

test "however many fingers are down, each sets just the watches that it crosses" {
  set_time_limit(8m)
  tab = open_tab("/")
  var rng = random.new(each(1, 2)), touching = Map<Int, Int>(), drawing = Set<Int>()
  for _ in 0..30 {
    // Each finger keeps to its own row, so its number is also the gates that it sets.
    (finger, to) = (1 + rng.below(3), rng.below(20))
    (x, y) = cell(tab, gate_rows, to, gates: finger)
    (before, from) = (planned(tab), touching.get(finger) else to)
    if not touching.has(finger) {
      tab.finger_down(gate_rows, x, y, finger: finger)
      touching[finger] = to
      expect planned(tab) == before
    } else if from != to and rng.below(3) > 0 {
      tab.finger_move(gate_rows, x, y, finger: finger)
      for watch, digit in planned(tab).bytes {
        (is_kept, is_set) = (digit == before[watch], digit.to_digit(10) == finger)
        if watch == from and drawing.has(finger) {
          // A quick finger leaves its first watch before the page hears that it has moved.
          expect is_kept or is_set
        } else {
          expect if min(from, to) <= watch <= max(from, to) { is_set } else { is_kept }
        }
      }

      touching[finger] = to
      drawing.add(finger)
    } else {
      tab.finger_up(finger: finger)
      tapped = "{before[..from]}{finger}{before[from + 1..]}"
      expect planned(tab) == if drawing.has(finger) { before } else { tapped }
      _ = touching.swap_remove(finger)
      _ = drawing.swap_remove(finger)
    }
  }
}

test "a finger places the warning, drags it and removes it" {
  tab = open_window(1_280, 800, has_touch: true)
  tab.tap("Warn on Tue 00:00")
  expect warning(tab) == "Planned for Tue 00:00"
  (x, y) = cell(tab, warning_row, 4)
  tab.finger_down(warning_row, x, y)
  tab.finger_move(warning_row, cell(tab, warning_row, 8).0, y)
  tab.finger_up()
  expect warning(tab) == "Planned for Wed 00:00"
  tab.tap("Warn on Wed 00:00")
  expect warning(tab) == "Pick a watch to warn the town"
}
