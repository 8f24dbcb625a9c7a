// Candle smoke, which lets one picture show the lamps of two ticks.
import ./clock { Tick, previous }
import ./routine { Routine, is_empty }
import ./ship { Room, are_joined }
import ./stowaway { can_sneak }

// It goes by the manifest alone, so it can't give him away.
pub fn has_smoke(routines: [Routine], room: Room, tick: Tick) -> Bool {
  claim if result { is_empty(routines, room, tick) }

  is_empty(routines, room, tick) and not is_empty(routines, room, previous(tick))
}

// A way was open to his last step just when both of its rooms are dark, and neither has smoke.
pub proof fn one_picture_shows_the_way(routines: [Routine], from: Room, to: Room, tick: Tick) {
  require are_joined(from, to)

  claim can_sneak(routines, from, to, previous(tick)) == every room in [from, to] {
    is_empty(routines, room, tick) and not has_smoke(routines, room, tick)
  }
}
