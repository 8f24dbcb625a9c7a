// The scripts in test/ read the page's pixels. This tells them what they ought to see, going by the
// blueprint and the rules, and not by anything that the page says.
import json { Json }
import ../rules/blueprint { partition_between }
import ../rules/clock { all_ticks }
import ../rules/ship { Room }
import ../rules/voyage { Voyage }
import ./answers { rooms_without_people }

// A room's name is its key in a saved search, and its label is what the page calls it.
data Facts is Json {
  names_by_label: Map<Text, Text>,
  walls: List<(Text, Text, Text)>,
  empty_rooms_by_tick: List<List<Text>>,
  his_frame_by_tick: List<Int>,
}

// Each wall's aft room, its fore room, and whether it's a door or a bulkhead.
fn planned_walls() -> List<(Text, Text, Text)> {
  Room.all.filter_map(aft => {
    fore = try Room.all.first_where(room => room.deck == aft.deck and room.frame == aft.frame + 1)
    ("{aft.label}", "{fore.label}", "{(try partition_between(aft, fore)).name}")
  })
}

pub fn of_voyage_77() -> Text {
  voyage = Voyage(77)
  json.encode(Facts {
    names_by_label: Map.of(Room.all, room => ("{room.label}", "{room.name}")),
    walls: planned_walls(),
    empty_rooms_by_tick: all_ticks.map(tick => rooms_without_people(voyage, tick)),
    his_frame_by_tick: all_ticks.map(tick => Int(voyage.stowaway.room_at(tick).frame)),
  })
}
