// Steps and questions that the page tests share.
import test_tabs { BrowserTab, css, open_tab, role }
import ./rules/clock { Tick, all_ticks, tick_at, time_text }
import ./rules/ship { Room }
import ./rules/voyage { Voyage }

// On voyage 77 he's in the cargo hold at this time.
pub const teatime: Tick = tick_at(16, minute: 50)

// Opens a voyage, with the clock stopped at six in the morning.
pub fn open_voyage(number: Int, browser: Str = "tab") -> BrowserTab {
  tab = open_tab("/?voyage={number}", browser: browser)
  wind_to(tab, 0)
  tab
}

pub fn wind_to(tab: BrowserTab, tick: Tick) { tab.type("Wind the clock", "{tick}") }

pub fn clock_text(tab: BrowserTab) -> Text { tab.texts(role(:timer))[0] }

pub fn clock_tick(tab: BrowserTab) -> Tick {
  shown = clock_text(tab)
  all_ticks.first_where(tick => time_text(tick) == shown) else panic("the clock shows no time")
}

// The two numbers in an element's "translate(X Y)".
pub fn position_of(tab: BrowserTab, selector: Str) -> (F64, F64) {
  transform = tab.attribute(css(selector), "transform") else panic("it has no transform")
  (x, y) = transform.replace("translate(", "").replace(")", "").cut(' ')
  (x.to_float() else panic("it has no x"), (y else "").to_float() else panic("it has no y"))
}

pub fn choose(tab: BrowserTab, room: Str) { tab.click(role(:button, room)) }

pub fn inspect(tab: BrowserTab, rooms: [Str]) {
  for room in rooms {
    choose(tab, room)
    tab.click("Inspect")
  }
}

// These are the ten rooms of voyage 1 whose doubt is greatest, worst first.
pub const worst_rooms: List<Str> = [
  "Promenade", "Engine room", "Crew bunks", "Lookout", "Pigeon loft", "Mooring room",
  "Second class", "Card room", "Gallery", "Blue cabin",
]

// And these nine leave one frame on voyage 77.
pub const the_nine: List<Str> = [
  "Promenade", "Fore catwalk", "Rudder room", "Pantry", "Engine room", "Tail winch", "Galley",
  "Mooring room", "Wireless room",
]

pub fn figures(tab: BrowserTab) -> List<Text> { tab.texts(css(".reckoning dd")) }

pub fn verdict(tab: BrowserTab) -> Text { tab.texts(css(".verdict"))[0] }

pub fn keys(tab: BrowserTab) -> Text { tab.name_of(css(".keys")) }

pub fn stars(tab: BrowserTab) -> List<Text> { tab.texts(css(".stars .earned")) }

pub fn open_locker(tab: BrowserTab, room: Str) {
  choose(tab, room)
  tab.click("Open the locker")
}

pub fn ask_cat(tab: BrowserTab) {
  tab.click("Ask the cat")
  tab.click("Call her")
}

pub fn cross(tab: BrowserTab, room: Str, tick: Tick) {
  wind_to(tab, tick)
  choose(tab, room)
  tab.click("Cross: not here")
}

pub fn ring(tab: BrowserTab, room: Str, tick: Tick) {
  wind_to(tab, tick)
  choose(tab, room)
  tab.click("Ring: here")
}

// Copies the link from the notebook, and returns it less its site, which is how a tab takes it.
pub fn copy_link(tab: BrowserTab) -> Text {
  tab.click("Notebook")
  tab.click("Copy a link to my search")
  tab.click("Close")
  without_site(tab.copied() else panic("nothing was copied"))
}

// In Chromium, a second browser has the site at a host such as browser-2.page.test.
pub fn without_site(link: Str) -> Text {
  (start, address) = link.cut_text("page.test")
  expect start.starts_with("https://")
  address else panic("it isn't a link to this site")
}

// Saves a search of voyage 77 with a cross in every room, in the spells that begin at these ticks.
pub fn cross_every_room(tab: BrowserTab, firsts: [Tick]) {
  crosses = Room.all.flat_map(room => firsts.map(first => "[{first},\"{room.name}\"]"))
  tab.store(:local, "search/77", `{"chalk":{"crosses":[` + crosses.join(",") + "]}}")
}

// The chalk in the picture, such as "Galley: faint ring". This goes by the classes that draw it.
pub fn marks(tab: BrowserTab) -> List<Text> {
  kinds = [
    ("faint cross", ".chalk-cross.faint"), ("faint ring", ".chalk-ring.faint"),
    ("cross", ".chalk-cross:not(.faint)"), ("ring", ".chalk-ring:not(.faint)"),
  ]
  kinds.flat_map(((kind, selector)) => rooms_with(tab, selector).map(room => "{room}: {kind}"))
}

pub fn marks_at(tab: BrowserTab, tick: Tick) -> List<Text> {
  wind_to(tab, tick)
  marks(tab)
}

// This doesn't call `is_empty`, since the picture does.
pub fn rooms_without_people(voyage: Voyage, tick: Tick) -> List<Text> {
  people = voyage.routines.filter(routine => routine.entry is :person(_))
  occupied = people.map(person => person.track.room_at(tick))
  Room.all.filter(room => not occupied.has(room)).map(room => "{room.label}")
}

pub fn dark_rooms(tab: BrowserTab) -> List<Text> { tab.texts(css(".lighting.empty-room")) }

// The rooms that have one of these, going by each one's `data-room`.
pub fn rooms_with(tab: BrowserTab, selector: Str) -> List<Text> {
  count = tab.count(css(selector))
  var rooms = List<Text>()
  for room in Room.all {
    if rooms.size == count { break }
    for _ in 0..tab.count(css("{selector}[data-room={room.name}]")) { rooms.push(room.label) }
  }

  rooms
}
