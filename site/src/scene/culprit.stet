// The stowaway himself, who's drawn only once the search is over.
import ../rules/clock { Tick, next, previous, wrap }
import ../rules/stowaway { Stowaway }
import ../state/day
import ../state/game
import ../state/replay
import ./crowd { Standing }
import ./figures { StowawayFigure }
import ./layout { locker_x, room_width }
import ./markers { OpenLocker }
import ./motion { Stance, stance }

const trail_ticks = 12
const footprints_per_tick = 8

fn stance_at(stowaway: Stowaway, tick: Tick, phase: F64) -> Stance {
  is_by_locker = [previous(tick), tick, next(tick)].any(nearby => stowaway.is_hiding(nearby))
  stance(stowaway.track, tick, phase, if is_by_locker { locker_x } else { room_width / 2.0 })
}

pub view Culprit(stowaway: Stowaway) {
  live now = stance_at(stowaway, day.tick, day.phase)
  live is_hiding = stowaway.is_hiding(day.tick)
  live is_startled = replay.act == :revealing

  <path class="trail" d={footprints(stowaway)}/>
  <g class="culprit" class.startled={@is_startled}>
    <g class="whereabouts" transform={@now.at.translation()}>
      <circle class="spotlight" cy="-26" r="44"/>
      if @is_hiding { <g class="interior"><OpenLocker/></g> }
      if @is_startled {
        <Speech words={if game.search.capture is none { "Missed me!" } else { "Oh, bother." }}/>
      }
    </g>
    <Standing stance={@now}>
      <g class="body" class.crouched={@is_hiding}><StowawayFigure/></g>
    </Standing>
  </g>
}

// This is beside his head, since the room's name is above it.
view Speech(words: Str) {
  <g class="speech">
    <path d="M -10 -39 l -14 3 q 0 8 -8 8 h -94 q -8 0 -8 -8 v -12 q 0 -8 8 -8 h 94 q 8 0 8 8 v 3 Z"/>
    <text x="-79" y="-37">{words}</text>
  </g>
}

// A path of dots along the way that he's come in the last hour.
fn footprints(stowaway: Stowaway) -> Text {
  var path = ""
  for back in 0..trail_ticks {
    for i in 0..footprints_per_tick {
      phase = F64(i) / F64(footprints_per_tick)
      if back == 0 and phase > day.phase { break }
      then = stance_at(stowaway, wrap(day.tick - back), phase)
      if then.is_walking {
        path.add("M {then.at.x.to_fixed(0)} {then.at.y.to_fixed(0)} h 0 ")
      }
    }
  }

  path
}
