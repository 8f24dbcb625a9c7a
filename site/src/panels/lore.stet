// The story's small print.
import ../rules/ship { Room }

pub table locker_contents(room: Room) -> Str {
  :tail_winch     => "a tin of grease"
  :aft_catwalk    => "spare lamp wicks"
  :sail_loft      => "nine yards of canvas"
  :valve_catwalk  => "felt overshoes"
  :observatory    => "last year's almanac"
  :pigeon_loft    => "one indignant pigeon"
  :fore_catwalk   => "a bucket of rivets"
  :lookout        => "a frozen sandwich"
  :rudder_room    => "a spare tiller"
  :crew_bunks     => "eleven socks"
  :washroom       => "the Colonel's rubber duck"
  :second_class   => "hats, hats and hats"
  :rose_cabin     => "a paste tiara"
  :gallery        => "a portrait too ugly to hang"
  :blue_cabin     => "an unfinished novel"
  :library        => "overdue books"
  :officers_cabin => "the Captain's knitting"
  :mooring_room   => "a hopeless knot"
  :laundry        => "the twelfth sock"
  :pantry         => "forty jars of marmalade"
  :galley         => "the Cook's sherry"
  :dining_saloon  => "the good spoons"
  :palm_court     => "a watering can"
  :music_room     => "a dented tuba"
  :card_room      => "five aces"
  :promenade      => "folded deck chairs"
  :engine_room    => "oily rags"
  :workshop       => "a left-handed wrench"
  :cargo_hold     => "straw and a moth"
  :mail_room      => "a parcel that ticks"
  :wireless_room  => "burnt-out valves"
  :bridge         => "a chart of the wrong sea"
}

pub table errand_in(room: Room) -> Str {
  :tail_winch                   => "Oils his squeaky boot at the winch"
  :aft_catwalk or :fore_catwalk => "Does his exercises on the railing"
  :sail_loft                    => "Patches his trousers with sailcloth"
  :valve_catwalk                => "Warms his socks on a pipe"
  :observatory                  => "Looks for his house through the telescope"
  :pigeon_loft                  => "Sends a pigeon to his mother"
  :lookout                      => "Waves at a passing goose"
  :rudder_room                  => "Pretends to steer"
  :crew_bunks                   => "Borrows a dry sock"
  :washroom                     => "Takes a very quiet bath"
  :second_class                 => "Tries on all the hats"
  :rose_cabin                   => "Eats one of the Countess's chocolates"
  :gallery                      => "Gives a portrait a mustache"
  :blue_cabin                   => "Reads the end of Mrs. Ashby's novel"
  :library                      => "Looks up the penalty for stowing away"
  :officers_cabin               => "Drops a stitch in the Captain's knitting"
  :mooring_room                 => "Practices his knots"
  :laundry                      => "Irons his scarf"
  :pantry                       => "Helps himself to the marmalade"
  :galley                       => "Steals a pie"
  :dining_saloon                => "Finishes the leftovers"
  :palm_court                   => "Waters the palms"
  :music_room                   => "Plays one very soft note"
  :card_room                    => "Builds a house of cards"
  :promenade                    => "Admires the view, like a paying guest"
  :engine_room                  => "Toasts a crust on the engine"
  :workshop                     => "Fixes a wobbly stool"
  :cargo_hold                   => "Visits the crate that he came in"
  :mail_room                    => "Posts a card, without a stamp"
  :wireless_room                => "Listens to the football scores"
  :bridge                       => "Rings for full speed ahead"
}

const names = [
  "Wilf Sparrow", "Nico Ferrante", "Barnaby Finch", "Otto Quince", "Sami Haddad", "Teo Larkin",
  "Jun Mori",
]

const motives = [
  "wanted to see the top of a cloud",
  "is late for his own wedding",
  "came aboard to deliver a cheese",
  "has a bet with his sister",
  "is running away from a circus",
]

pub fn stowaway_name(voyage_number: Int) -> Str { names[voyage_number % names.size] }

pub fn motive(voyage_number: Int) -> Str { motives[voyage_number % motives.size] }
