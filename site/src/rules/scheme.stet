// Makes up the stowaway's secret day, by trial and error. Nothing here has to be trusted, since a
// Voyage checks the result.
import random { Rng }
import ./clock { Tick, tick_at, ticks_per_day }
import ./routine { Routine, is_empty }
import ./ship { Room, distance, rooms_in }
import ./stowaway { Pose, Stowaway, can_sneak, within_reach }
import ./track { Track }

// He goes out once in the three hours after each of these, and again at night to get home.
const outing_hours = [7, 11, 15, 19]
const night_hour = 1
const ticks_to_choose_from = 36
const tries_per_outing = 300

// He could leave a room that has a ladder without tilting the ship, and a frame with few rooms
// would give him away. So he hides in neither.
pub const hideouts: List<Room> =
  Room.all.filter(room => not room.has_ladder() and rooms_in(room.frame).size >= 3)

data Step { room: Room, pose: Pose }

// A trip from one hideout to another by way of an errand, with a step for each tick.
data Outing { start: Tick, steps: List<Step> }

// Returns none if he gets stuck, in which case it's worth trying again.
pub fn scheme(routines: [Routine], edit rng: Rng) -> Stowaway? {
  home = try rng.choice(hideouts)
  var day: List<Step> = [Step { room: home, pose: :hiding }]
  var used: List<Room> = [home]
  for hour in outing_hours {
    here = day[day.size - 1].room
    goals = hideouts.filter(room => room.frame != here.frame and is_fresh(room, used))
    add_outing(edit day, try find_outing(routines, here, goals, hour, edit rng))
    used.push(day[day.size - 1].room)
  }

  here = day[day.size - 1].room
  add_outing(edit day, try find_outing(routines, here, [home], night_hour, edit rng))
  day.grow_by(ticks_per_day - day.size, Step { room: home, pose: :hiding })

  track = try Track.of(day.map(step => step.room))
  Stowaway { kilograms: rng.between(55, 85), track, poses: day.map(step => step.pose) }
}

// Left to himself he'd keep to the quiet catwalks, and guessing them would nearly always win.
fn is_fresh(room: Room, used: [Room]) -> Bool {
  not used.has(room) and used.count(other => other.deck == room.deck) < 2
}

fn add_outing(edit day: List<Step>, outing: Outing) {
  day.grow_by(outing.start - day.size, Step { room: outing.steps[0].room, pose: :hiding })
  day.extend(outing.steps)
}

fn find_outing(
  routines: [Routine],
  from: Room,
  goals: [Room],
  hour: Int,
  edit rng: Rng,
) -> Outing? {
  nearby = Room.all.filter(room => 1 <= distance(from, room) <= 5)
  for _ in 0..tries_per_outing {
    (errand, goal) = (try rng.choice(nearby), try rng.choice(goals))
    if not 2 <= distance(errand, goal) <= 6 { continue }

    outing = Outing {
      start: tick_at(hour) + rng.below(ticks_to_choose_from),
      steps: route(from, errand, goal),
    }

    // At night nearly every room is empty, so that trip can't be expected to give him away.
    if outing.is_safe(routines) and (hour == night_hour or outing.gives_him_away(routines)) {
      return outing
    }
  }

  none
}

fn route(from: Room, errand: Room, goal: Room) -> List<Step> {
  var steps: List<Step> = [Step { room: from, pose: :sneaking }]
  walk(edit steps, errand)
  steps.grow_by(2, Step { room: errand, pose: :on_errand })
  steps.push(Step { room: errand, pose: :sneaking })
  walk(edit steps, goal)
  steps
}

fn walk(edit steps: List<Step>, goal: Room) {
  var room = steps[steps.size - 1].room
  while room != goal {
    room = room.toward(goal)
    steps.push(Step { room, pose: :sneaking })
  }
}

fn Outing.is_safe(self, routines: [Routine]) -> Bool {
  for i in 1..@steps.size {
    (from, to, tick) = (@steps[i - 1].room, @steps[i].room, @start + i - 1)
    is_clear = if from == to {
      is_empty(routines, from, tick)
    } else {
      can_sneak(routines, from, to, tick)
    }

    if not is_clear { return false }
  }

  true
}

// Whether someone who knows only his frame at each tick can work out where the outing ends.
fn Outing.gives_him_away(self, routines: [Routine]) -> Bool {
  var suspects = rooms_in(@steps[0].room.frame)
  for i in 1..@steps.size {
    suspects = within_reach(routines, suspects, rooms_in(@steps[i].room.frame), @start + i - 1)
  }

  suspects.size == 1
}
