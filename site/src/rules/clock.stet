// The ship's day, which begins at six in the morning and then repeats. It's counted in ticks, and
// it takes one tick to walk through a room.

pub const minutes_per_tick = 5
pub const ticks_per_hour = 12
pub const ticks_per_day = 288
pub const first_hour = 6

pub type Tick = Int where 0 <= it < ticks_per_day

pub const all_ticks: List<Tick> = List.filled_by(ticks_per_day, tick => tick)

pub fn next(tick: Tick) -> Tick {
  claim result == (tick + 1) % ticks_per_day

  if tick == ticks_per_day - 1 { 0 } else { tick + 1 }
}

pub fn previous(tick: Tick) -> Tick {
  claim next(result) == tick

  if tick == 0 { ticks_per_day - 1 } else { tick - 1 }
}

// The time of day after any number of ticks, counting forward or back from six o'clock.
pub fn wrap(ticks: Int) -> Tick { ticks.floor_mod(ticks_per_day) }

pub fn tick_at(hour: Int, minute: Int = 0) -> Tick {
  wrap((hour - first_hour) * ticks_per_hour + minute / minutes_per_tick)
}

pub fn time_text(tick: Tick) -> Text {
  hour = (first_hour + tick / ticks_per_hour) % 24
  minute = tick % ticks_per_hour * minutes_per_tick
  "{hour.zero_pad(2)}:{minute.zero_pad(2)}"
}

expect time_text(0) == "06:00" and time_text(287) == "05:55"
expect time_text(tick_at(0, minute: 35)) == "00:35"
expect next(287) == 0 and wrap(-1) == 287
