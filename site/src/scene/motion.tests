import ../rules/clock { ticks_per_day }
import ../rules/voyage { Voyage }

test "a figure stays in its track's room, and never jumps between ticks" {
  voyage = Voyage(1)
  spot = each(30.0, 141.0)
  for track in voyage.routines.map(routine => routine.track) + [voyage.stowaway.track] {
    for tick in 0..ticks_per_day {
      corner = on_floor(track.room_at(tick))
      for phase in [0.0, 0.2, 0.5, 0.8, 1.0] {
        at = stance(track, tick, phase, spot).at
        expect -0.01 < at.x - corner.x < room_width + 0.01
        expect -0.01 < corner.y - at.y < deck_height + 0.01
      }

      expect length(stance(track, tick, 1.0, spot).at, stance(track, next(tick), 0.0, spot).at)
        < 0.01
    }
  }
}
