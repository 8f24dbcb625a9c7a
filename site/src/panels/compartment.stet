// The card for the chosen compartment.
import icons { Icon }
import ../rules/clock { time_text }
import ../rules/search { Opening }
import ../rules/ship { Room }
import ../state/day
import ../state/game
import ../state/player
import ./lore { locker_contents }
import ./wording { activity_text, hours_text, place_text, signed }

pub view Compartment() {
  <section class="compartment" aria-label="Compartment">
    if player.selected is some(room) {
      <header>
        <h2>{room.label}</h2>
        <span class="muted">"Frame {room.frame}, {place_text(room.arm())}"</span>
      </header>
      <ChalkBox room={room}/>
      if game.search.misses.last_where(miss => miss.room == room) is some(miss) {
        <p class="miss" role="alert">{miss_text(miss)}</p>
      }
      <Contents room={room}/>
      <Actions room={room}/>
    } else {
      <div class="prompt">
        <Icon name={icons.mouse_pointer_click}/>
        <h2>"Choose a compartment"</h2>
        <p>
          "Click a room to see what's in it. Drag the ship to roam, and scroll or pinch to zoom."
        </p>
      </div>
    }
  </section>
}

fn miss_text(miss: Opening) -> Text {
  found = if game.has_found_crumbs(miss.room) {
    "crumbs and a blanket. He hides here at another hour"
  } else {
    locker_contents(miss.room)
  }

  "At {time_text(miss.tick)} the locker held only {found}."
}

view Contents(room: Room) {
  live stores = game.stores_in(room)
  live load = game.loads[Int(room)]

  <ul class="contents" tabindex="0" aria-label="Contents">
    <li>
      if @stores.actual is some(actual) {
        <span>"Stores " <small>"inspected, booked as {@stores.booked} kg"</small></span>
        <b>"{actual} kg"</b>
      } else {
        <span>"Stores " <small>"by the books, ±{@stores.margin} kg"</small></span>
        <b>"{@stores.booked} kg"</b>
      }
    </li>
    for routine in game.routines if routine.is_in(room, day.tick) key routine.entry.label() {
      <li>
        <span>"{routine.entry.label()} " <small>{activity_text(routine, day.tick)}</small></span>
        <b>"{routine.entry.kilograms()} kg"</b>
      </li>
    }
  </ul>
  <p class="moment">
    <span>"{@load.kilograms} kg × {signed(room.arm())} m"</span>
    <b>"{signed(@load.moment())} kg·m"</b>
  </p>
}

// This is well away from "Open the locker", so that a slip of the thumb doesn't cost a key.
view ChalkBox(room: Room) {
  live sign = game.search.chalk.sign_in(game.spell, room)

  <div class="chalk-box" role="group" aria-label="Chalk">
    <span>"Chalk " <small>{hours_text(game.spell)}</small></span>
    <button
      class="small"
      aria-label="Cross: not here"
      aria-pressed={@sign is some(:cross)}
      on.click={player.chalk(room, :cross)}
    >
      <Icon name={icons.x}/>"Not here"
    </button>
    <button
      class="small"
      aria-label="Ring: here"
      aria-pressed={@sign is some(:ring)}
      on.click={player.chalk(room, :ring)}
    >
      <Icon name={icons.circle}/>"Here"
    </button>
  </div>
}

view Actions(room: Room) {
  live is_inspected = game.search.inspected.has(room)

  <footer>
    <button class="primary" disabled={@is_inspected} on.click={player.inspect(room)}>
      <Icon name={icons.scale}/>
      if @is_inspected { "Inspected" } else { "Inspect" }
    </button>
    <button
      disabled={game.search.misses.has(Opening { room, tick: day.tick })}
      on.click={player.open_locker(room)}
    >
      <Icon name={icons.key_round}/>
      "Open the locker"
    </button>
  </footer>
}
