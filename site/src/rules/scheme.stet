// Makes up the stowaway's secret day, by trial and error. Nothing here has to be trusted, since a
// Voyage checks the result.
import random { Rng }
import ./clock { Tick, all_ticks, tick_at, ticks_per_day, ticks_per_hour }
import ./routine { Routine, is_empty }
import ./ship { Room, distance, rooms_in }
import ./stowaway { Pose, Stowaway, can_sneak, within_reach }
import ./track { Track }

// He sets out on each trip between these hours. They're wide, and overlap, because few ways are
// clear at any one time, and a trip at a set hour would keep ending in the same room.
table Trip | from_hour: Int | until_hour: Int {
  first    | 7              | 12
  second   | 7              | 16
  third    | 10             | 20
  fourth   | 14             | 0
  homeward | 1              | 4
}

const least_ticks_in_locker = ticks_per_hour

// He could leave a room that has a ladder without tilting the ship, and a frame with few rooms
// would give him away. So he hides in neither.
pub const hideouts: List<Room> =
  Room.all.filter(room => not room.has_ladder() and rooms_in(room.frame).size >= 3)

data Step { room: Room, pose: Pose }

// A trip from one hideout to another by way of an errand, with a step for each tick.
data Outing { start: Tick, steps: List<Step> }

// Returns none if he gets stuck, in which case it's worth trying again.
pub fn scheme(routines: [Routine], edit rng: Rng) -> Stowaway? {
  home = try rng.choice(hideouts)
  var day: List<Step> = [Step { room: home, pose: :hiding }]
  var used: List<Room> = [home]
  for trip in Trip.all {
    here = day[day.size - 1].room
    goals: List<Room> = if trip == :homeward {
      [home]
    } else {
      hideouts.filter(room => room.frame != here.frame and is_fresh(room, used))
    }

    earliest = max(tick_at(trip.from_hour), day.size + least_ticks_in_locker)
    starts = all_ticks.filter(tick => earliest <= tick < tick_at(trip.until_hour))
    add_outing(edit day, try find_outing(routines, trip, here, goals, starts, edit rng))
    used.push(day[day.size - 1].room)
  }

  day.grow_by(ticks_per_day - day.size, Step { room: home, pose: :hiding })

  track = try Track.of(day.map(step => step.room))
  Stowaway { kilograms: rng.between(55, 85), track, poses: day.map(step => step.pose) }
}

// Left to himself he'd keep to the quiet catwalks, and guessing them would nearly always win.
fn is_fresh(room: Room, used: [Room]) -> Bool {
  not used.has(room) and used.count(other => other.deck == room.deck) < 2
}

fn add_outing(edit day: List<Step>, outing: Outing) {
  day.grow_by(outing.start - day.size, Step { room: outing.steps[0].room, pose: :hiding })
  day.extend(outing.steps)
}

// The goal is drawn first, and given up only if there's no way to it. Drawing whole outings until
// one worked would favor the lockers that are easiest to get to.
fn find_outing(
  routines: [Routine],
  trip: Trip,
  from: Room,
  take goals: List<Room>,
  take starts: List<Tick>,
  edit rng: Rng,
) -> Outing? {
  var errands = Room.all.filter(room => 1 <= distance(from, room) <= 5)
  rng.shuffle(edit goals)
  rng.shuffle(edit errands)
  rng.shuffle(edit starts)
  for goal in goals {
    for errand in errands {
      if not 2 <= distance(errand, goal) <= 6 { continue }

      steps = route(from, errand, goal)
      for start in starts {
        if not is_safe(routines, steps, start) { continue }

        // At night nearly every room is empty, so that trip can't be expected to give him away.
        if trip == :homeward or gives_him_away(routines, steps, start) {
          return Outing { start, steps }
        }
      }
    }
  }

  none
}

fn route(from: Room, errand: Room, goal: Room) -> List<Step> {
  var steps: List<Step> = [Step { room: from, pose: :sneaking }]
  walk(edit steps, errand)
  steps.grow_by(2, Step { room: errand, pose: :on_errand })
  steps.push(Step { room: errand, pose: :sneaking })
  walk(edit steps, goal)
  steps
}

fn walk(edit steps: List<Step>, goal: Room) {
  var room = steps[steps.size - 1].room
  while room != goal {
    room = room.toward(goal)
    steps.push(Step { room, pose: :sneaking })
  }
}

fn is_safe(routines: [Routine], steps: [Step], start: Tick) -> Bool {
  for i in 1..steps.size {
    (from, to, tick) = (steps[i - 1].room, steps[i].room, start + i - 1)
    is_clear = if from == to {
      is_empty(routines, from, tick)
    } else {
      can_sneak(routines, from, to, tick)
    }

    if not is_clear { return false }
  }

  true
}

// Whether someone who knows only his frame at each tick can work out where the outing ends.
fn gives_him_away(routines: [Routine], steps: [Step], start: Tick) -> Bool {
  var suspects = rooms_in(steps[0].room.frame)
  for i in 1..steps.size {
    suspects = within_reach(routines, suspects, rooms_in(steps[i].room.frame), start + i - 1)
  }

  suspects.size == 1
}
