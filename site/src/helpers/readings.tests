// What the page tests read back from the page and from the browser.
import test_tabs { BrowserTab, css, role }
import ../rules/clock { Tick, all_ticks, time_text }
import ../rules/ship { Room }
import ./steps { wind_to }

pub fn clock_text(tab: BrowserTab) -> Text { tab.texts(role(:timer))[0] }

pub fn clock_tick(tab: BrowserTab) -> Tick {
  shown = clock_text(tab)
  all_ticks.first_where(tick => time_text(tick) == shown) else panic("the clock shows no time")
}

pub fn score(tab: BrowserTab) -> Text {
  tab.texts(css(".score > span"))[..2].join(", ") + ", " + keys(tab)
}

pub fn keys(tab: BrowserTab) -> Text { tab.name_of(css(".keys")) }

pub fn figures(tab: BrowserTab) -> List<Text> { tab.texts(css(".reckoning dd")) }

pub fn verdict(tab: BrowserTab) -> Text { tab.texts(css(".verdict"))[0] }

pub fn stars(tab: BrowserTab) -> List<Text> { tab.texts(css(".stars .earned")) }

pub fn notices(tab: BrowserTab) -> Text { tab.texts(css(".notice")).join(" ") }

pub fn is_asking(tab: BrowserTab) -> Bool { tab.count(role(:dialog)) > 0 }

// The two numbers in an element's "translate(X Y)".
pub fn position_of(tab: BrowserTab, selector: Str) -> (F64, F64) {
  transform = tab.attribute(css(selector), "transform") else panic("it has no transform")
  (x, y) = transform.replace("translate(", "").replace(")", "").cut(' ')
  (x.to_float() else panic("it has no x"), (y else "").to_float() else panic("it has no y"))
}

// The chalk in the picture, such as "Galley: faint ring". This goes by the classes that draw it.
pub fn marks(tab: BrowserTab) -> List<Text> {
  kinds = [
    ("faint cross", ".chalk-cross.faint"), ("faint ring", ".chalk-ring.faint"),
    ("cross", ".chalk-cross:not(.faint)"), ("ring", ".chalk-ring:not(.faint)"),
  ]
  kinds.flat_map(((kind, selector)) => rooms_with(tab, selector).map(room => "{room}: {kind}"))
}

pub fn marks_at(tab: BrowserTab, tick: Tick) -> List<Text> {
  wind_to(tab, tick)
  marks(tab)
}

pub fn paw_prints_at(tab: BrowserTab, tick: Tick) -> List<Text> {
  wind_to(tab, tick)
  rooms_with(tab, ".paw")
}

pub fn dark_rooms(tab: BrowserTab) -> List<Text> { tab.texts(css(".lighting.empty-room")) }

// The rooms that have one of these, going by each one's `data-room`.
pub fn rooms_with(tab: BrowserTab, selector: Str) -> List<Text> {
  count = tab.count(css(selector))
  var rooms = List<Text>()
  for room in Room.all {
    if rooms.size == count { break }
    for _ in 0..tab.count(css("{selector}[data-room={room.name}]")) { rooms.push(room.label) }
  }

  rooms
}

pub fn all_saved(tab: BrowserTab) -> List<Text> {
  tab.stored_keys(:local).map(key => "{key} {tab.stored(:local, key) else ""}")
}

pub fn is_untouched(tab: BrowserTab) -> Bool {
  keys(tab) == "3 keys left"
    and tab.count(css(".weight.inspected, .paw, .outcome")) == 0
    and tab.count(css(".hotspot")) == 32
}

pub fn is_warning_of_storage(tab: BrowserTab) -> Bool {
  tab.has_text(css(".advice"), "isn't saving")
}

// Opens the notebook, and reads these columns of it, counting from 1.
pub fn read_notebook(tab: BrowserTab, columns: [Int]) -> List<List<Text>> {
  tab.click("Notebook")
  found = columns.map(column => tab.texts(css(".notebook td:nth-child({column})")))
  tab.click("Close")
  found
}

pub fn notebook_verdicts(tab: BrowserTab) -> List<Text> { read_notebook(tab, [4])[0] }

pub fn style_of(tab: BrowserTab, selector: Str) -> Text {
  tab.attribute(css(selector), "style") else ""
}
