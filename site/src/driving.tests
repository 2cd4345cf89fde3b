// Steps and questions that the page tests share.
import test_tabs { BrowserTab, becomes_true, css }

pub fn commit(tab: BrowserTab, times: Int) {
  for _ in 0..times { tab.click("Commit 6 hours") }
}

// Commits the rest of the plan, and waits for the review.
pub fn finish(tab: BrowserTab) {
  while tab.is_visible("Commit 6 hours") { commit(tab, 1) }
  expect becomes_true(30s, () => tab.count(css(".verdict")) == 1)
}

// Reads a line back from a chart, with a value for each hour.
pub fn drawn(tab: BrowserTab, selector: Str) -> List<Int> {
  points = (tab.attribute(css(selector), "d") else "").split(' ').list()
  points.filter_map(point => -(try (try point.cut(',').1).to_int()))
}

// The plan as a digit for each watch.
pub fn planned(tab: BrowserTab) -> Text { tab.texts(css(".watch")).join("") }

// Reads the one percentage in an element's style, such as a bar's width.
pub fn percent(tab: BrowserTab, selector: Str) -> Int? {
  style = try tab.attribute(css(selector), "style")
  (try (try style.cut(':').1).cut('%').0.trim().to_float()).round().to_int()
}

// From a fresh drill, this draws a plan on Tuesday evening that's $55,900 cheaper than the
// adviser's.
pub fn beat_the_adviser(tab: BrowserTab) {
  commit(tab, 7)
  tab.click("Ask the adviser")
  tab.click("Use its plan")
  tab.press_in("Gates from Wed 18:00", "down")
  tab.press_in("Gates from Thu 00:00", "up")
}
