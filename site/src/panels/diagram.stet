// The balance diagram: a beam with each compartment's weight hung at its distance from the center.
// The beam leans by the leftover, and the scale above it shows where he'd have to be to explain
// that.
import ../rules/balance { Load }
import ../rules/ship { arm_of, frame_count, rooms_in }
import ../state/game
import ../state/player
import ./wording { frames_text }

const pixels_per_meter = 6.6
const half_length = 50.0
const row_height = 27
const moment_per_degree = 1800.0

fn x_of(meters: F64) -> F64 { meters.clamp(-half_length, half_length) * pixels_per_meter }

pub view Diagram() {
  live lean = (F64(game.reading.leftover()) / moment_per_degree).clamp(-2.0, 2.0)

  <section class="diagram">
    <svg
      viewBox="-345 0 690 214"
      role="img"
      aria-label="Balance diagram, which puts him in {frames_text(game.frames)}"
    >
      <Scale/>
      <g transform="translate(0 76)">
        <g class="balance-beam" style.rotate="{@lean}deg">
          for frame in 1..=frame_count {
            lowest = rooms_in(frame).map(room => room.deck).max() else 0
            <path class="cord" d="M {x_of(F64(arm_of(frame)))} 0 v {14 + lowest * row_height}"/>
          }
          <rect class="bar" x="-330" y="-3" width="660" height="6" rx="3"/>
          for load in game.loads key load.room { <Weight load={load}/> }
        </g>
        <circle class="pivot" r="7"/>
      </g>
      <text class="note" x="-330" y="208">"Tail"</text>
      <text class="note" y="208" text-anchor="middle">
        "Balance diagram, in kg. Dashed weights are by the books, and brass ones are inspected."
      </text>
      <text class="note" x="330" y="208" text-anchor="end">"Nose"</text>
    </svg>
  </section>
}

view Scale() {
  live weight = F64(game.reading.stowaway_weight)
  live meters = F64(game.reading.leftover()) / @weight
  live doubt = F64(game.reading.doubt) / @weight
  live (from, to) = (x_of(@meters - @doubt), x_of(@meters + @doubt))

  <rect class="track" x="-330" y="24" width="660" height="14" rx="3"/>
  <rect
    class="doubt"
    y="24"
    height="14"
    rx="3"
    style.translate="{@from}px"
    style.width="{@to - @from}px"
  />
  for frame in 1..=frame_count {
    <g
      class="station"
      class.allowed={game.reading.allows(frame)}
      transform="translate({x_of(F64(arm_of(frame)))})"
    >
      <path d="M 0 24 v 18"/>
      <text y="55">"{frame}" <tspan class="note">" · {arm_of(frame).abs()} m"</tspan></text>
    </g>
  }
  <g class="needle" style.translate="{x_of(@meters)}px">
    <path d="M 0 33 l -8 -16 a 9 9 0 1 1 16 0 Z"/>
    <text y="17">"?"</text>
  </g>
}

// A weight is penciled in from the books until its compartment has been inspected.
view Weight(load: Load) {
  live margin = game.stores_in(load.room).margin
  live is_inspected = game.search.inspected.has(load.room)

  <g
    class="weight"
    class.inspected={@is_inspected}
    class.doubtful={not @is_inspected and @margin > 1}
    class.chosen={player.selected is some(selected) and selected == load.room}
    role="presentation"
    data-room={load.room.name}
    transform="translate({x_of(F64(load.room.arm()))} {12 + load.room.deck * row_height})"
    on.click={player.select(load.room)}
  >
    <rect x="-30" width="60" height="22" rx="4"/>
    <text y="15">
      if @is_inspected { "{load.kilograms} kg" } else { "{load.kilograms} ±{@margin}" }
    </text>
  </g>
}
