// The clock, and the controls that wind it.
import icons { Icon }
import ../rules/clock { ticks_per_day, ticks_per_hour, time_text }
import ../state/day { Speed }
import ../state/game
import ./cat { CatButton }

pub view Timeline() {
  <section class="timeline" aria-label="Time of day">
    <div class="transport">
      <button class="icon ghost" aria-label="Five minutes earlier" on.click={day.step(-1)}>
        <Icon name={icons.step_back}/>
      </button>
      <button
        class="icon"
        aria-label={if day.is_running { "Pause" } else { "Play" }}
        on.click={day.toggle()}
      >
        <Icon name={if day.is_running { icons.pause } else { icons.play }}/>
      </button>
      <button class="icon ghost" aria-label="Five minutes later" on.click={day.step(1)}>
        <Icon name={icons.step_forward}/>
      </button>
    </div>
    <span class="clock" role="timer">{time_text(day.tick)}</span>
    <div class="day-strip">
      for hour in 0..24 by 3 {
        <span class="hour" style.left="{F64(hour) / 0.24}%">
          {time_text(hour * ticks_per_hour)}
        </span>
      }
      for tick in game.red_marks {
        <span
          class="red-mark"
          style.left="{(F64(tick) + 0.5) * 100.0 / F64(ticks_per_day - 1)}%"
        ></span>
      }
      <input
        type="range"
        aria-label="Wind the clock"
        aria-valuetext={time_text(day.tick)}
        min="0"
        max={ticks_per_day - 1}
        value={day.tick}
        on.pointerdown={day.stop()}
        on.input={day.stop_at(value)}
      />
    </div>
    <button class="small" aria-label="His next move" on.click={day.skip_to_next(game.red_marks)}>
      <Icon name={icons.footprints}/><span class="wide-only">"His next move"</span>
    </button>
    <CatButton/>
    <div class="segmented" role="group" aria-label="Speed">
      for speed in Speed.all {
        <button class="small" aria-pressed={day.speed == speed} on.click={day.set_speed(speed)}>
          {speed.label}
        </button>
      }
    </div>
  </section>
}
