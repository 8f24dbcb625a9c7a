// What a player does, as the page tests do it.
import test_tabs { BrowserTab, css, open_blank_tab, open_tab, role }
import ../rules/clock { Tick, tick_at }
import ../rules/saved_texts { Saved }
import ../rules/ship { Room }
import ./answers { teatime }

// Opens a voyage, with the clock stopped at six in the morning.
pub fn open_voyage(number: Int, browser: Str = "tab") -> BrowserTab {
  tab = open_tab("/?voyage={number}", browser: browser)
  wind_to(tab, 0)
  tab
}

pub type Pointer = touch | mouse

// Opens a voyage, with the clock running. A touch screen has to be there before the page loads.
pub fn open_by(pointer: Pointer, number: Int) -> BrowserTab {
  tab = open_blank_tab()
  if pointer == :touch { tab.add_touch_screen() }
  tab.visit("/?voyage={number}")
  tab
}

pub fn wind_to(tab: BrowserTab, tick: Tick) { tab.type("Wind the clock", "{tick}") }

pub fn choose(tab: BrowserTab, room: Str) { tab.click(role(:button, room)) }

pub fn inspect(tab: BrowserTab, rooms: [Str]) {
  for room in rooms {
    choose(tab, room)
    tab.click("Inspect")
  }
}

pub fn open_locker(tab: BrowserTab, room: Str) {
  choose(tab, room)
  tab.click("Open the locker")
}

// Unless it's told otherwise, this goes to where he is on voyage 77.
pub fn catch_him(tab: BrowserTab, room: Str = "Cargo hold", tick: Tick = teatime) {
  wind_to(tab, tick)
  expect tab.count(css(".culprit, .secret-day")) == 0
  open_locker(tab, room)
}

pub fn ask_cat(tab: BrowserTab) {
  tab.click("Ask the cat")
  tab.click("Call her")
}

pub fn cross(tab: BrowserTab, room: Str, tick: Tick) {
  wind_to(tab, tick)
  choose(tab, room)
  tab.click("Cross: not here")
}

pub fn ring(tab: BrowserTab, room: Str, tick: Tick) {
  wind_to(tab, tick)
  choose(tab, room)
  tab.click("Ring: here")
}

// Copies the link from the notebook, and returns it less its site, which is how a tab takes it.
pub fn copy_link(tab: BrowserTab) -> Text {
  tab.click("Notebook")
  tab.click("Copy a link to my search")
  tab.click("Close")
  without_site(tab.copied() else panic("nothing was copied"))
}

// In Chromium, a second browser has the site at a host such as browser-2.page.test.
pub fn without_site(link: Str) -> Text {
  (start, address) = link.cut_text("page.test")
  expect start.starts_with("https://")
  address else panic("it isn't a link to this site")
}

// Saves a search of voyage 77 with a cross in every room, in the spells that begin at these ticks.
pub fn cross_every_room(tab: BrowserTab, firsts: [Tick]) {
  crosses = Room.all.flat_map(room => firsts.map(first => (first, room)))
  tab.store(:local, "search/77", Saved { crosses }.text())
}

pub fn open_at_teatime() -> BrowserTab {
  tab = open_voyage(77)
  tab.set_frame_rate(4)
  wind_to(tab, teatime)
  tab
}

// On voyage 77, this rings the three rests that count besides the one at teatime, and winds to
// that.
pub fn with_three_rings(afternoon: Str = "Galley") -> BrowserTab {
  tab = open_voyage(77)
  ring(tab, "Lookout", tick_at(12))
  ring(tab, afternoon, tick_at(15))
  ring(tab, "Promenade", tick_at(1))
  wind_to(tab, teatime)
  tab
}
