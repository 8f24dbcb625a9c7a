// How figures are put into words.
import ../rules/clock { Tick, time_text }
import ../rules/cost { Cost }
import ../rules/routine { Routine }
import ../rules/ship { Frame }
import ../rules/spells { Spell }

pub fn signed(number: Int) -> Text {
  sign = if number > 0 { "+" } else if number < 0 { "−" } else { "" }
  "{sign}{number.abs().with_commas()}"
}

// A whole number of meters from the center of the ship.
pub fn place_text(meters: Int) -> Text {
  if meters == 0 { return "amidships" }
  "{meters.abs()} m {if meters > 0 { "fore" } else { "aft" }}"
}

pub fn tilt_text(hundredths: Int) -> Text {
  if hundredths == 0 { return "level" }
  degrees = "{hundredths.abs() / 100}.{(hundredths.abs() % 100).zero_pad(2)}°"
  "{degrees} {if hundredths > 0 { "nose" } else { "tail" }} down"
}

pub fn frames_text(frames: [Frame]) -> Text {
  if frames.size == 1 {
    "frame {frames[0]}"
  } else {
    "frames {frames[0]} to {frames[frames.size - 1]}"
  }
}

pub fn hours_text(spell: Spell) -> Text {
  if spell.first == spell.last { return time_text(spell.first) }
  "{time_text(spell.first)} to {time_text(spell.last)}"
}

pub fn activity_text(routine: Routine, tick: Tick) -> Text {
  match routine.activity_at(tick) {
    some(:asleep) => "asleep"
    some(:busy(doing)) => doing
    some(:walking_to(room)) => "off to the {room.label.lower_ascii()}"
    none => "cargo"
  }
}

pub fn cost_text(cost: Cost) -> Text {
  var parts = List<Text>()
  if cost.inspections > 0 {
    parts.push("adds {cost.inspections.with_noun("inspection", "inspections")}")
  }

  if cost.keys > 0 { parts.push("spends {cost.keys.with_noun("key", "keys")}") }
  if cost.asks_cat { parts.push("brings in the cat") }
  if cost.ends_search { parts.push("ends your search") }
  if not cost.lost_chalk.is_empty() { parts.push("rubs out chalk of yours") }

  last = parts.pop() else panic("a link that costs nothing was asked about")
  if parts.is_empty() { last } else { "{parts.join(", ")} and {last}" }
}

expect cost_text(Cost { inspections: 12, keys: 1, asks_cat: true })
  == "adds 12 inspections, spends 1 key and brings in the cat"

expect [signed(-1250), signed(0), signed(35)] == ["−1,250", "0", "+35"]
expect [place_text(-15), place_text(0), place_text(5)] == ["15 m aft", "amidships", "5 m fore"]

expect [tilt_text(-105), tilt_text(0), tilt_text(7)]
  == ["1.05° tail down", "level", "0.07° nose down"]

expect frames_text([4]) == "frame 4" and frames_text([4, 5, 6]) == "frames 4 to 6"

expect [hours_text(Spell { first: 0, last: 0 }), hours_text(Spell { first: 287, last: 1 })]
  == ["06:00", "05:55 to 06:05"]
