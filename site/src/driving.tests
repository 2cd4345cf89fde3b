// Steps and questions that the page tests share. rules/samples.tests has those that need no page.
import test_tabs { BrowserTab, becomes_true, css, open_blank_tab, wait }
import ./rules/drill { StormNumber }
import ./rules/samples { cora, named_storms }
import ./rules/schedule { Watch }

pub fn open_window(
  width: Int,
  height: Int,
  has_touch: Bool = false,
  browser: Str = "tab",
) -> BrowserTab {
  tab = open_blank_tab(browser: browser)
  if has_touch { tab.add_touch_screen() }
  tab.resize(width, height)
  tab.visit("/")
  tab
}

fn place_in_list(storm: StormNumber) -> Int { named_storms.find(storm) else panic("it has a name") }

pub fn choose_storm(tab: BrowserTab, storm: StormNumber) {
  tab.click("Choose a storm")
  tab.click(css(".storm:nth-child({place_in_list(storm) + 1})"))
}

pub fn choose_number(tab: BrowserTab, number: StormNumber) {
  tab.click("Choose a storm")
  tab.type(css("dialog input"), "{number}")
  tab.click("Start")
}

// What the logbook says of a named storm, while the dialog is open.
pub fn logged(tab: BrowserTab, storm: StormNumber) -> Text {
  tab.texts(css(".storm small"))[place_in_list(storm)]
}

pub fn commit(tab: BrowserTab, times: Int) {
  for _ in 0..times { tab.click("Commit 6 hours") }
}

// Commits the rest of the plan, and waits for the review.
pub fn finish(tab: BrowserTab) {
  while tab.is_visible("Commit 6 hours") { commit(tab, 1) }
  expect becomes_true(30s, () => tab.count(css(".verdict")) == 1)
}

// A decision's stamp, in the review.
pub fn stamp(watch: Watch) -> Text { css("[role=tab]:nth-child({watch + 1})") }

pub fn go_to(tab: BrowserTab, watch: Watch) { tab.click(stamp(watch)) }

pub const switch = "Show the adviser's plan"

pub const gate_rows = css(".watches")
pub const warning_row = css(".warning-row")

// The middle of a watch's cell, in the planner's row for that many gates, or in the warning's row.
pub fn cell(tab: BrowserTab, target: Str, watch: Watch, gates: Int = 0) -> (F64, F64) {
  box = tab.bounding_box(target)
  down = if target == gate_rows { (6.5 - F64(gates)) / 7.0 } else { 0.5 }
  (box.width * (F64(watch) + 0.5) / 20.0, box.height * down)
}

pub fn point(tab: BrowserTab, target: Str, watch: Watch, gates: Int = 0) {
  (x, y) = cell(tab, target, watch, gates: gates)
  tab.point_at(target, x, y)
}

// Reads a line back from a chart, with a value for each hour.
pub fn drawn(tab: BrowserTab, selector: Str) -> List<Int> {
  points = (tab.attribute(css(selector), "d") else "").split(' ').list()
  points.filter_map(point => -(try (try point.cut(',').1).to_int()))
}

// The plan as a digit for each watch.
pub fn planned(tab: BrowserTab) -> Text { tab.texts(css(".watch")).join("") }

// Draws such a plan with the keys, over shut gates.
pub fn draw(tab: BrowserTab, plan: Str) {
  for watch, digit in plan.bytes {
    for _ in '0'..digit { tab.press_in(css(".watch:nth-child({watch + 1})"), "up") }
  }
}

// The stated risk, and then the average costs.
pub fn figures(tab: BrowserTab) -> List<Text> { tab.texts(css(".risk strong, .expected dd")) }

// What the planner says of the warning.
pub fn warning(tab: BrowserTab) -> Text { tab.texts(css(".warning-row .note")).join("") }

// Reads the one percentage in an element's style, such as a bar's width.
pub fn percent(tab: BrowserTab, selector: Str) -> Int? {
  style = try tab.attribute(css(selector), "style")
  (try (try style.cut(':').1).cut('%').0.trim().to_float()).round().to_int()
}

pub fn use_advice(tab: BrowserTab) {
  tab.click("Ask the adviser")
  tab.click("Use its plan")
}

// This starts Storm Cora, and on Wednesday draws a plan that's $3,500 cheaper than the adviser's.
pub fn beat_the_adviser(tab: BrowserTab) {
  choose_storm(tab, cora)
  commit(tab, 10)
  use_advice(tab)
  for _ in 0..5 { tab.press_in("Gates from Thu 18:00", "up") }
}

// Presses Tab until the page shows what's wanted, and says whether it ever did.
pub fn tab_until(tab: BrowserTab, is_shown: fn() -> Bool) -> Bool {
  for _ in 0..80 {
    tab.press("tab")
    if is_shown() { return true }
  }

  false
}

// Brings the pointer or Tab to an element.
pub fn reach(tab: BrowserTab, target: Str, by_keyboard: Bool) {
  if by_keyboard {
    tab.press_in(target, "shift+tab")
    tab.press("tab")
  } else {
    tab.hover(target)
  }
}

pub fn tooltip(tab: BrowserTab) -> Text {
  wait(500ms)
  tab.texts(css("[role=tooltip]")).join("")
}

// How many pixels of the page are above the window.
pub fn scrolled(tab: BrowserTab) -> F64 { -tab.bounding_box(css(".app")).y }

// Scrolls the page until an element is this far from the top of the window, if it goes that far.
pub fn scroll_to(tab: BrowserTab, target: Str, top: F64) {
  tab.scroll_by(css(".controls"), 0.0, tab.bounding_box(target).y - top)
}
