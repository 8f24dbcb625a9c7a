// The ship's clock, which the player can stop, speed up and wind to any time of day.
import ../rules/clock { Tick, tick_at, ticks_per_day, wrap }
import ./frames { frame_after }
import ./replay

pub table Speed | label: Str | ticks_per_second: F64 {
  stroll        | "1×"       | 0.8
  hurry         | "4×"       | 3.2
}

// A voyage opens after breakfast, when the ship is at its busiest.
pub const opening_tick: Tick = tick_at(9, minute: 15)

// This is in ticks. People pass through doorways on the whole numbers, so a stopped clock rests
// halfway between two, where it's plain which room everyone is in.
var time = F64(opening_tick) + 0.5

pub var is_running = true
pub var speed = Speed.stroll

// The replay hurries the clock by this much, on top of the player's speed.
var haste = 1.0

// How many times the running clock has come round to six in the morning.
pub var days_run = 0

pub live tick: Tick = wrap(@time.floor().to_int_clamped(0, ticks_per_day))
pub live phase = @time - @time.floor()

task run_clock {
  run while @is_running

  var frame = await Window.next_frame(), seconds = 0.0
  loop {
    (frame, seconds) = await frame_after(frame)
    advance(seconds * @speed.ticks_per_second * @haste)
  }
}

fn advance(ticks: F64) {
  @time += ticks
  if @time >= F64(ticks_per_day) {
    @time -= F64(ticks_per_day)
    @days_run += 1
  }
}

pub fn set_haste(factor: F64) { @haste = factor }

// Every use of the clock comes through here, so the replay never takes it from the player.
fn set_running(is_on: Bool) {
  @is_running = is_on
  replay.wait_to_be_asked()
}

pub fn stop_at(target: Tick) {
  set_running(false)
  @time = F64(target) + 0.5
}

pub fn stop() { stop_at(@tick) }

pub fn step(ticks: Int) { stop_at(wrap(@tick + ticks)) }

// Stops at the next of these ticks, which are in order, or else at the first of the next day.
pub fn skip_to_next(ticks: [Tick]) {
  stop_at(ticks.first_where(tick => tick > @tick) else ticks[0])
}

pub fn toggle() {
  if @is_running { stop() } else { set_running(true) }
}

pub fn set_speed(chosen: Speed) {
  @speed = chosen
  set_running(true)
}

pub fn run_from(start: Tick) {
  stop_at(start)
  set_speed(:stroll)
}
