// The sky, which follows the time of day.
import math { tau }
import ../rules/clock { Tick, ticks_per_day, ticks_per_hour }
import ../state/day

// The colors overhead and at the horizon, at some hours after six in the morning.
pub data Light { hours: F64, top: (Int, Int, Int), horizon: (Int, Int, Int) }

const lights = [
  Light { hours: 0.0, top: (110, 160, 205), horizon: (255, 212, 165) },
  Light { hours: 3.0, top: (92, 168, 222), horizon: (208, 236, 246) },
  Light { hours: 10.5, top: (92, 168, 222), horizon: (215, 234, 236) },
  Light { hours: 13.0, top: (92, 96, 164), horizon: (255, 160, 110) },
  Light { hours: 15.0, top: (14, 20, 48), horizon: (48, 62, 110) },
  Light { hours: 22.0, top: (14, 20, 48), horizon: (48, 62, 110) },
  Light { hours: 24.0, top: (110, 160, 205), horizon: (255, 212, 165) },
]

fn blend(from: (Int, Int, Int), to: (Int, Int, Int), share: F64) -> (Int, Int, Int) {
  (mix(from.0, to.0, share), mix(from.1, to.1, share), mix(from.2, to.2, share))
}

fn mix(from: Int, to: Int, share: F64) -> Int {
  (F64(from) + F64(to - from) * share).to_int_clamped(0, 255)
}

fn light_at(tick: Tick) -> Light {
  hours = F64(tick) / F64(ticks_per_hour)
  later = lights.partition_point(light => light.hours <= hours)
  (from, to) = (lights[later - 1], lights[later])
  share = (hours - from.hours) / (to.hours - from.hours)
  Light {
    hours,
    top: blend(from.top, to.top, share),
    horizon: blend(from.horizon, to.horizon, share),
  }
}

pub live light = light_at(day.tick)

// This is 0 all day, and 1 in the dead of night.
live darkness = (F64(150 - @light.top.2) / 100.0).clamp(0.0, 1.0)

pub view Sky() {
  live (top, horizon) = (@light.top, @light.horizon)

  <svg class="sky" viewBox="0 0 1600 600" preserveAspectRatio="xMidYMid slice" aria-hidden="true">
    <linearGradient id="daylight" x2="0" y2="1">
      <stop offset="0" stop-color="rgb({@top.0} {@top.1} {@top.2})"/>
      <stop offset="1" stop-color="rgb({@horizon.0} {@horizon.1} {@horizon.2})"/>
    </linearGradient>
    <rect width="1600" height="600" fill="url(#daylight)"/>
    <g fill="#fff6d8" opacity={@darkness}>
      for i in 0..90 {
        <circle cx={i * i * 37 % 1601} cy={i * 131 % 599} r={0.8 + F64(i % 3) * 0.5}/>
      }
      <path d="M 1480 70 a 34 34 0 1 0 34 50 a 36 36 0 0 1 -34 -50 Z"/>
    </g>
    <Sun/>
    <g fill="white" opacity={0.75 - 0.62 * @darkness}>
      for i in 0..9 { <Cloud index={i}/> }
    </g>
  </svg>
}

// The ship flies east, so the sun rises ahead of it and sets astern.
view Sun() {
  live angle = (F64(day.tick) + 10.0) / F64(ticks_per_day) * tau * 0.86

  <g
    fill="#fff3c4"
    transform="translate({800.0 + 760.0 * @angle.cos()} {640.0 - 590.0 * @angle.sin()})"
  >
    <circle r="60" opacity="0.3"/>
    <circle r="36"/>
  </g>
}

view Cloud(index: Int) {
  <g
    class="cloud"
    style.animation-duration="{70 + index * 37 % 60}s"
    style.animation-delay="{index * -29}s"
  >
    <path
      transform="translate(0 {70 + index * 271 % 560}) scale({0.6 + F64(index % 4) * 0.35})"
      d="M 0 0 a 22 22 0 0 1 30 -24 a 36 36 0 0 1 66 -12 a 26 26 0 0 1 40 16 a 14 14 0 0 1 16 20 Z"
    />
  </g>
}
