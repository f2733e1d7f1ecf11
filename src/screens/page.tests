// The steps on the page, and the readings of it, that several features' tests share.
import test_tabs { BrowserTab, css }
import /share/hanging { Way }

// ## Steps

pub fn choose(tab: BrowserTab, way: Way) { tab.click(css("input[value={way.name}]")) }

// The page lists the newest entry first, and `place` counts from the oldest.
pub fn entry_at(place: Int) -> Text { ".timeline li:nth-last-child({place + 1})" }

pub fn press_entry(tab: BrowserTab, place: Int) { tab.click(css("{entry_at(place)} button")) }

// Picks from someone's menu under People.
pub fn decide(tab: BrowserTab, name: Str, choice: Str) {
  tab.click("Manage {name}@example.com")
  tab.click(choice)
}

// The request arrives 50 seconds later, so `wait(1m)` for it.
pub fn hold_up(tab: BrowserTab, button: Str) {
  tab.set_network(:late_request(50s))
  tab.click(button)
  tab.close()
}

// ## Readings

// The order's stage and revision.
pub fn standing_on(tab: BrowserTab) -> Text {
  tab.texts(css("hgroup .badge, .signatures .badge")).join(", ")
}

// The rows of the question that going back asks.
pub fn question_on(tab: BrowserTab) -> List<Text> {
  tab.texts(css("dialog tbody tr > *")).chunks(3).map(cells => cells.join(" | "))
}

// The quantities and lengths on a cutting list.
pub fn pieces_on(tab: BrowserTab) -> Text {
  tab.texts(css(".pieces tbody tr > :not(:first-child)")).join("|")
}

// Where each of a leaf's bars or hinges begins and ends, measured from the left post.
pub fn drawn(tab: BrowserTab, leaf: Str, part: Str) -> List<(Int, Int)> {
  transform = tab.attribute(css(leaf), "transform") else panic("a leaf is moved to its place")
  start = transform.replace("translate(", "").cut(' ').0.to_int() else panic("it's a number")
  var spans = List<(Int, Int)>()
  for place in 1..=tab.count(css("{leaf} > *")) {
    shape = css("{leaf} > {part}:nth-child({place})")
    if tab.count(shape) == 0 { continue }
    [some(x), some(width)] =
      ["x", "width"].map(name => tab.attribute(shape, name)?.to_int()) else panic("they're numbers")
    spans.push((start + x, start + x + width))
  }

  spans.sorted()
}

pub fn gaps_between(bars: [(Int, Int)]) -> List<Int> {
  List.filled_by(bars.size - 1, i => bars[i + 1].0 - bars[i].1)
}
