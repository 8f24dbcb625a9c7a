// The player deduces his deck from the picture alone, so it has to show the ways that he may take,
// and the rooms that are empty.
import test_tabs { BoundingBox, BrowserTab, css, open_tab, role, wait }
import ./helpers/answers { rooms_without_people }
import ./helpers/boxes { is_inside }
import ./helpers/readings { clock_tick, dark_rooms, position_of }
import ./helpers/steps { open_voyage, wind_to }
import ./rules/blueprint { Partition, partition_between }
import ./rules/clock { all_ticks, tick_at }
import ./rules/ship { Room }
import ./rules/voyage { Voyage }

with test_tabs

test "the cutaway shows every compartment, each with a locker" {
  tab = open_tab("/")
  expect tab.count(css(".interior .locker")) == 32
  expect tab.is_visible("Galley") and tab.is_visible("Aft catwalk")
}

test "everyone is drawn once, in the room that their routine gives" {
  tab = open_voyage(1)
  tick = each(0, 22, 80, 150, 250)
  wind_to(tab, tick)
  expect tab.count(css(".figure")) == 21
  for routine in Voyage(1).routines {
    room = routine.track.room_at(tick)
    (x, y) = position_of(tab, ".figure[data-name='{routine.entry.label()}'] > g")
    expect 0.0 <= x - F64(room.frame - 6) * 160.0 <= 160.0
    expect -110.0 <= y - F64(room.deck * 110 - 4) <= 0.0
  }
}

test "people lie in their bunks while they sleep, and get up again" {
  tab = open_voyage(1)
  wind_to(tab, tick_at(4))
  expect tab.count(css(".snore")) == 15
  wind_to(tab, tick_at(13))
  expect tab.count(css(".snore")) == 2
}

test "at half past four in the morning, only the cabins, the galley and the bridge are lit" {
  tab = open_voyage(1)
  wind_to(tab, tick_at(4, minute: 30))
  expect tab.texts(css(".lighting:not(.empty-room)")) == [
    "Crew bunks", "Second class", "Rose cabin", "Blue cabin", "Officers' cabin", "Galley", "Bridge",
  ]
}

// Where each room is on the screen, in the order of `Room.all`.
fn room_boxes(tab: BrowserTab) -> List<BoundingBox> {
  Room.all.map(room => tab.bounding_box(role(:button, room.label)))
}

// The rooms within five pixels of the point that's `share` of the way down a shape's middle.
fn rooms_at(rooms: [BoundingBox], shape: BoundingBox, share: F64) -> List<Room> {
  (x, y) = (shape.x + shape.width / 2.0, shape.y + shape.height * share)
  probe = BoundingBox { x: x - 5.0, y, width: 10.0, height: 1.0 }
  Room.all.filter(room => rooms[Int(room)].overlaps(probe))
}

// The rooms on the two sides of each wall of this kind. An outer wall has only one.
fn drawn_walls(tab: BrowserTab, selector: Str) -> Set<List<Room>> {
  rooms = room_boxes(tab)
  Set.of(tab.bounding_boxes(css(selector)).map(wall => rooms_at(rooms, wall, 0.5)))
}

fn planned(partition: Partition) -> List<List<Room>> {
  var pairs = List<List<Room>>()
  for i, a in Room.all {
    for b in Room.all[i..] {
      if partition_between(a, b) is some(found) and found == partition { pairs.push([a, b]) }
    }
  }

  pairs
}

test "doorways are drawn just where the blueprint has doors" {
  expect drawn_walls(open_tab("/?voyage=1"), ".doorway") == Set.of(planned(:door))
}

test "the other walls are riveted, which are the two bulkheads and the ends of each deck" {
  ends = [
    Room.tail_winch,
    :lookout,
    :rudder_room,
    :mooring_room,
    :laundry,
    :promenade,
    :engine_room,
    :bridge,
  ]
  var solid = Set.of(planned(:bulkhead))
  for room in ends { solid.add([room]) }

  tab = open_tab("/?voyage=1")
  expect drawn_walls(tab, ".bulkhead") == solid and drawn_walls(tab, ".rivets") == solid
}

test "ladders are drawn just where the blueprint has them, each from one room down to the next" {
  tab = open_tab("/?voyage=1")
  rooms = room_boxes(tab)
  ladders = tab.bounding_boxes(css(".ladder"))
  expect ladders.map(ladder => rooms_at(rooms, ladder, 0.05) + rooms_at(rooms, ladder, 0.9))
    == planned(:ladder)
}

test "each room has its own name, shade and locker, and lies under its frame's number" {
  tab = open_tab("/?voyage=1")
  rooms = room_boxes(tab)
  for selector in [".room-name", ".lighting rect", ".interior .locker"] {
    expect tab.bounding_boxes(css(selector)).map(shape => rooms_at(rooms, shape, 0.5))
      == Room.all.map(room => List.filled(1, room))
  }

  expect tab.texts(css(".room-name")) == Room.all.map(room => "{room.label}")
  for room in Room.all {
    number = tab.bounding_box(css(".frame-number", text: "{room.frame}"))
    place = rooms[Int(room)]
    expect place.x < number.x and number.x + number.width < place.x + place.width
  }
}

test "at every time of day, the dark rooms are just those with nobody in them" {
  set_time_limit(300s)
  number = each(1, 500, 999)
  (tab, voyage) = (open_voyage(number), Voyage(number))
  for tick in all_ticks {
    expect (tick, dark_rooms(tab)) == (tick, rooms_without_people(voyage, tick))
    tab.press(".")
  }
}

const ship_styles: Str = embed "../styles/ship.css"

fn opacity_of(selector: Str) -> F64? {
  rule = try ship_styles.lines().first_where(line => line.starts_with("{selector} \{"))
  value = try rule.cut_text("opacity: ").1
  value.replace(";", " ").cut(' ').0.to_float()
}

// This warns a run that has no scripts. test/empty-rooms-look-dark.py reads the real pixels.
test "the style sheet shades an empty room, and not the others" {
  expect opacity_of(".lighting rect") == 0.0
  expect opacity_of(".empty-room rect") is some(opacity) and opacity >= 0.4
}

test "the lamps keep up with a running clock, and with a change of voyage" {
  set_time_limit(120s)
  tab = open_voyage(41)
  tab.set_frame_rate(10)
  tab.click("New voyage")
  tab.click("4×")
  voyage = Voyage(42)
  for _ in 0..40 {
    wait(200ms)
    expect dark_rooms(tab) == rooms_without_people(voyage, clock_tick(tab))
  }

  expect clock_tick(tab) > 60
}

test "the captain, stopped on a ladder in the card room, doesn't have her head in the library" {
  tab = open_voyage(1)
  wind_to(tab, tick_at(12, minute: 25))
  captain = tab.bounding_box(css(".figure[data-name='Odile Marsh']"))
  expect is_inside(captain, tab.bounding_box(role(:button, "Card room")))
}

test "with the clock stopped, everyone and everything is drawn wholly inside one room" {
  set_time_limit(300s)
  (tab, voyage) = (open_voyage(1), Voyage(1))
  var strays = List<(Text, Int)>()
  for tick in all_ticks {
    // These are measured together, since the ship is still swinging to her new tilt.
    boxes = tab.bounding_boxes(css(".figure, .hotspot"))
    (figures, rooms) = (boxes[..voyage.routines.size], boxes[voyage.routines.size..])
    for i, routine in voyage.routines.reversed() {
      if not is_inside(figures[i], rooms[Int(routine.track.room_at(tick))]) {
        strays.push((routine.entry.label(), tick))
      }
    }

    tab.press(".")
  }

  expect strays == []
}
