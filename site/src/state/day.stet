// The ship's clock, which the player can stop, speed up and wind to any time of day.
import ../rules/clock { Tick, ticks_per_day, wrap }

pub table Speed | label: Str | ticks_per_second: F64 {
  stroll        | "1×"       | 0.8
  hurry         | "4×"       | 3.2
}

// This is in ticks. People pass through doorways on the whole numbers, so a stopped clock rests
// halfway between two, where it's plain which room everyone is in.
var time = 0.5

pub var is_running = true
pub var speed = Speed.stroll

pub live tick: Tick = wrap(@time.floor().to_int_clamped(0, ticks_per_day))
pub live phase = @time - @time.floor()

task run_clock {
  run while @is_running

  loop { advance(await frame_seconds() * @speed.ticks_per_second) }
}

var last_frame = 0.0

// Waits for the next frame, and returns the time since the last. A long gap, as from a hidden tab
// or a stopped clock, counts as a short one.
pub fn frame_seconds() -> F64 {
  now = await Window.next_frame()
  min(now - replace(edit @last_frame, now), 100.0) / 1000.0
}

pub fn advance(ticks: F64) { @time = (@time + ticks) % F64(ticks_per_day) }

pub fn stop_at(target: Tick) {
  @is_running = false
  @time = F64(target) + 0.5
}

pub fn stop() { stop_at(@tick) }

pub fn step(ticks: Int) { stop_at(wrap(@tick + ticks)) }

pub fn toggle() {
  if @is_running { stop() } else { @is_running = true }
}

pub fn set_speed(chosen: Speed) {
  @speed = chosen
  @is_running = true
}

pub fn start_over() {
  @time = 0.5
  set_speed(:stroll)
}
