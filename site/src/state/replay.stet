// The end of a search: he's revealed, and then his day plays from the start. The replay runs on the
// ship's own clock, so it can be paused and wound like any other day.
import ../rules/clock { Tick, wrap }
import ../rules/stowaway { Stowaway }
import ../scene/layout { Point, middle_of }
import ./camera
import ./day
import ./frames { frame_after }
import ./game

const reveal_time = 3500ms
const haste_while_hiding = 22.0
const haste_while_out = 2.2
const ticks_of_warning = 3

pub type Act = revealing | playing | finished

pub var act = Act.finished
pub var is_following = true
var starts_by_itself = false

// If the player turns to something else during the reveal, the replay doesn't interrupt them.
pub fn wait_to_be_asked() { @starts_by_itself = false }

pub fn set_following(is_on: Bool) {
  @is_following = is_on
  if not is_on { camera.pull_back() }
}

pub fn start_reveal() {
  @act = :revealing
  @starts_by_itself = true
}

task reveal_him {
  run while @act == :revealing

  camera.scroll_to_ship()
  camera.look_at(his_place(revealed_stowaway()))
  await sleep(reveal_time)
  if @starts_by_itself { play_from(0) } else { @act = :finished }
}

pub fn watch_from(tick: Tick) {
  camera.scroll_to_ship()
  play_from(tick)
}

fn play_from(tick: Tick) {
  @act = :playing
  day.run_from(tick)
}

// Returns the clock and the camera to how they are during a search.
pub fn finish() {
  @act = :finished
  day.set_haste(1.0)
  camera.pull_back()
}

task direct {
  run while @act == :playing

  (stowaway, days_at_start) = (revealed_stowaway(), day.days_run)
  var frame = await Window.next_frame(), seconds = 0.0
  while day.days_run == days_at_start {
    day.set_haste(if is_dull(stowaway, day.tick) { haste_while_hiding } else { haste_while_out })
    if @is_following and day.is_running { camera.follow(his_place(stowaway), seconds) }
    (frame, seconds) = await frame_after(frame)
  }

  day.stop_at(0)
  finish()
}

fn revealed_stowaway() -> Stowaway {
  voyage = game.revealed else panic("the replay began before the search was over")
  voyage.stowaway
}

fn his_place(stowaway: Stowaway) -> Point { middle_of(stowaway.room_at(day.tick)) }

// Whether he's in his locker, and neither just got in nor is about to come out.
fn is_dull(stowaway: Stowaway, tick: Tick) -> Bool {
  for ahead in -1..=ticks_of_warning {
    if not stowaway.is_hiding(wrap(tick + ahead)) { return false }
  }

  true
}
