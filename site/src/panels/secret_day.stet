// The stowaway's day in words, which keeps pace with the replay.
import ../rules/clock { Tick, time_text }
import ../rules/diary { Chapter, chapters, closest_call }
import ../rules/voyage { Voyage }
import ../state/day
import ../state/replay
import ./clicks { is_deliberate }
import ./lore { errand_in }

const pixels_above_current_line = 72.0

fn chapter_at(diary: [Chapter], tick: Tick) -> Chapter {
  diary.first_where(chapter => chapter.includes(tick)) else panic("no chapter has this tick")
}

fn chapter_text(voyage: Voyage, chapter: Chapter) -> Text {
  room = chapter.room.label.lower_ascii()
  match chapter.pose {
    :sneaking => "Tiptoes to the {room}."
    :on_errand => "{errand_in(chapter.room)}."
    :hiding => match closest_call(voyage, chapter) {
      some(person) => "Hides in the {room} locker, a step away from {person.full_name}."
      none => "Dozes in the {room} locker."
    }
  }
}

// What he's doing now.
pub view Caption(voyage: Voyage) {
  live diary = chapters(voyage)
  live current = chapter_at(@diary, day.tick)

  <b>"{time_text(@current.first)} "</b>
  {chapter_text(voyage, @current)}
}

pub view SecretDay(voyage: Voyage) {
  live diary = chapters(voyage)
  live current = chapter_at(@diary, day.tick)

  task keep_pace {
    restart on @current.first

    await next_draw()

    // This scrolls only the list. `reveal_row` would scroll the page too, away from the ship.
    Window.scroll_to_row("diary", "{@current.first}", -pixels_above_current_line)
  }

  <section class="secret-day" aria-label="His secret day">
    <header>
      <h2>"His secret day"</h2>
      <label>
        <input
          type="checkbox"
          checked={replay.is_following}
          on.change={replay.set_following(checked)}
        />
        "Follow him"
      </label>
    </header>
    <ol id="diary">
      for chapter in @diary key chapter.first row_height 24 {
        <li>
          <button
            class="plain"
            aria-current={if chapter.includes(day.tick) { "step" }}
            on.click={if is_deliberate(event) { replay.watch_from(chapter.first) }}
          >
            <time>"{time_text(chapter.first)} "</time>
            <span>{chapter_text(voyage, chapter)}</span>
          </button>
        </li>
      }
    </ol>
  </section>
}
