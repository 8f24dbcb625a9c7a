// The story's small print.
import ../rules/ship { Room }

pub table locker_contents(room: Room) -> Str {
  :tail_winch => "a tin of grease"
  :aft_catwalk => "spare lamp wicks"
  :sail_loft => "nine yards of canvas"
  :valve_catwalk => "felt overshoes"
  :observatory => "last year's almanac"
  :pigeon_loft => "one indignant pigeon"
  :fore_catwalk => "a bucket of rivets"
  :lookout => "a frozen sandwich"
  :rudder_room => "a spare tiller"
  :crew_bunks => "eleven socks"
  :washroom => "the Colonel's rubber duck"
  :second_class => "hats, hats and hats"
  :rose_cabin => "a paste tiara"
  :gallery => "a portrait too ugly to hang"
  :blue_cabin => "an unfinished novel"
  :library => "overdue books"
  :officers_cabin => "the Captain's knitting"
  :mooring_room => "a hopeless knot"
  :laundry => "the twelfth sock"
  :pantry => "forty jars of marmalade"
  :galley => "the Cook's sherry"
  :dining_saloon => "the good spoons"
  :palm_court => "a watering can"
  :music_room => "a dented tuba"
  :card_room => "five aces"
  :promenade => "folded deck chairs"
  :engine_room => "oily rags"
  :workshop => "a left-handed wrench"
  :cargo_hold => "straw and a moth"
  :mail_room => "a parcel that ticks"
  :wireless_room => "burnt-out valves"
  :bridge => "a chart of the wrong sea"
}

const names = ["Wilf Sparrow", "Nico Ferrante", "Barnaby Finch", "Otto Quince", "Sami Haddad", "Teo Larkin", "Jun Mori"]

const motives = [
  "wanted to see the top of a cloud",
  "is late for his own wedding",
  "came aboard to deliver a cheese",
  "has a bet with his sister",
  "is running away from a circus",
]

pub fn stowaway_name(voyage_number: Int) -> Str { names[voyage_number % names.size] }

pub fn motive(voyage_number: Int) -> Str { motives[voyage_number % motives.size] }
