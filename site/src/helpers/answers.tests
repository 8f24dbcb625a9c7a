// What the page tests know of the voyages, and expect the page to show.
import ../rules/clock { Tick, tick_at }
import ../rules/ship { Room }
import ../rules/stars { Star }
import ../rules/voyage { Voyage }

// On voyage 77 he's in the cargo hold at this time.
pub const teatime: Tick = tick_at(16, minute: 50)

// These are the ten rooms of voyage 1 whose doubt is greatest, worst first.
pub const worst_rooms: List<Str> = [
  "Promenade", "Engine room", "Crew bunks", "Lookout", "Pigeon loft", "Mooring room",
  "Second class", "Card room", "Gallery", "Blue cabin",
]

// And these nine leave one frame on voyage 77.
pub const the_nine: List<Str> = [
  "Promenade", "Fore catwalk", "Rudder room", "Pantry", "Engine room", "Tail winch", "Galley",
  "Mooring room", "Wireless room",
]

// What `stars` reads after a catch that missed just these. The default par is voyage 77's.
pub fn all_stars_but(missed: [Star], par: Int = 9) -> List<Text> {
  every_star: List<(Star, Text)> = [
    (:within_par, "Within {par} inspections"),
    (:first_key, "With the first key"),
    (:without_cat, "Without the cat"),
    (:whole_day, "His whole day"),
  ]
  every_star.filter(((star, _)) => not missed.has(star)).map(((_, name)) => "Earned: {name}")
}

pub const all_stars: List<Text> = all_stars_but([])

// This doesn't call `is_empty`, since the picture does.
pub fn rooms_without_people(voyage: Voyage, tick: Tick) -> List<Text> {
  people = voyage.routines.filter(routine => routine.entry is :person(_))
  occupied = people.map(person => person.track.room_at(tick))
  Room.all.filter(room => not occupied.has(room)).map(room => "{room.label}")
}
