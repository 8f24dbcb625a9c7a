// A page test can't read the colors of an SVG, so the scripts in test/ read them from screenshots.
// This takes those, and says where each room is and how it ought to look.
import json { Json }
import test_tabs { BrowserTab, css, wait }
import ./helpers/answers { rooms_without_people, the_nine }
import ./helpers/readings { clock_tick }
import ./helpers/steps { choose, cross_every_room, inspect, open_voyage, ring, wind_to }
import ./rules/blueprint { partition_between }
import ./rules/clock { all_ticks, tick_at, time_text }
import ./rules/ship { Room }
import ./rules/voyage { Voyage }

const number = 77

// `x` and `y` are the pixel at its middle.
data RoomInPhoto { name: Text, x: F64, y: F64, is_empty: Bool }

data Wall { aft: Text, fore: Text, kind: Text }

data Photo is Json {
  file: Text,
  time: Text,
  allowed_frames: List<Text>,
  rooms: List<RoomInPhoto>,
  walls: List<Wall>,
}

fn planned_walls() -> List<Wall> {
  Room.all.filter_map(aft => {
    fore = try Room.all.first_where(room => room.deck == aft.deck and room.frame == aft.frame + 1)
    Wall { aft: aft.label, fore: fore.label, kind: (try partition_between(aft, fore)).name }
  })
}

fn open_window() -> BrowserTab {
  tab = open_voyage(number)
  tab.resize(1440, 900)
  tab.set_frame_rate(2)
  tab
}

fn photograph(tab: BrowserTab, name: Str) -> Photo {
  // The lamps fade, and the ship swings to her new tilt.
  wait(2s)
  tab.screenshot(name)

  tick = clock_tick(tab)
  empty = rooms_without_people(Voyage(number), tick)
  boxes = tab.bounding_boxes(css(".interior > rect:first-child"))
  rooms = Room.all.map(room => {
    box = boxes[Int(room)]
    (x, y) = (box.x + box.width / 2.0, box.y + box.height / 2.0)
    RoomInPhoto { name: room.label, x, y, is_empty: empty.has(room.label) }
  })

  Photo {
    file: "tmp/screenshots/{name}.png",
    time: time_text(tick),
    allowed_frames: tab.texts(css(".frame-number.allowed")),
    rooms,
    walls: planned_walls(),
  }
}

// These are at 16:50, at 20:00, and at enough other times to have each room both ways.
pub fn lamps() -> Text {
  (tab, voyage) = (open_window(), Voyage(number))
  looks_by_tick = all_ticks.map(tick => {
    empty = rooms_without_people(voyage, tick)
    Room.all.map(room => (room, empty.has(room.label)))
  })

  var ticks: List<Int> = [tick_at(16, minute: 50), tick_at(20)]
  loop {
    seen = Set.of(ticks.flat_map(tick => looks_by_tick[tick]))
    unseen = looks_by_tick.map(looks => looks.count(look => not seen.has(look)))
    ticks.push(all_ticks.filter(tick => unseen[tick] > 0).max_by(tick => unseen[tick]) else break)
  }

  json.encode(ticks.map(tick => {
    wind_to(tab, tick)
    photograph(tab, "lamps-{tick}")
  }))
}

// The first two are at 16:40 and 16:45, as he goes from frame 4 to frame 5. The rest have the
// outline round each of his other frames, and a chosen room on each side of each bulkhead.
pub fn outlines() -> Text {
  (tab, him) = (open_window(), Voyage(number).stowaway)
  inspect(tab, the_nine)

  var ticks: List<Int> = [tick_at(16, minute: 40), tick_at(16, minute: 45)]
  for frame in [2, 3, 6, 7, 8, 9] {
    visit = all_ticks.first_where(tick => him.room_at(tick).frame == frame)
    ticks.push(visit else panic("he's never in that frame"))
  }

  beside_bulkheads = ["Second class", "Rose cabin", "Cargo hold", "Mail room"]
  var photos = List<Photo>()
  for i, tick in ticks {
    wind_to(tab, tick)
    photos.push(photograph(tab, "outline-{tick}"))
    choose(tab, beside_bulkheads[i % beside_bulkheads.size])
  }

  json.encode(photos)
}

// These are all at 14:50: with no chalk, a cross in every room, a faint cross in every room, a ring
// in a dark room, and a ring in a lit one.
pub fn chalk() -> Text {
  (tab, tick) = (open_window(), tick_at(14, minute: 50))
  wind_to(tab, tick)
  var photos: List<Photo> = [photograph(tab, "no-chalk")]
  for first in [tick, tick_at(14, minute: 35)] {
    cross_every_room(tab, [first])
    photos.push(photograph(tab, "crosses-{first}"))
  }

  cross_every_room(tab, [])
  for room in [Room.galley, :washroom] {
    ring(tab, room.label, tick)
    photos.push(photograph(tab, "ring-{room.name}"))
  }

  json.encode(photos)
}

// The music room and the sail loft are lit in the first, smoky in the next, and just dark in the
// last.
pub fn smoke() -> Text {
  tab = open_window()
  json.encode([40, 45, 50].map(minute => {
    wind_to(tab, tick_at(14, minute: minute))
    photograph(tab, "smoke-{minute}")
  }))
}
