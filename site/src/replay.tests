// The replay of his day, and its diary. On voyage 1 he leaves the sail loft at 08:35, stops on the
// aft catwalk, and goes to the laundry.
import test_tabs { BrowserTab, becomes_true, css, role, wait }
import ./helpers/readings { clock_text, position_of }
import ./helpers/steps { catch_him, choose, open_locker, open_voyage, wind_to }
import ./rules/clock { tick_at }

with test_tabs

fn caught_in_the_laundry() -> BrowserTab {
  tab = open_voyage(1)
  tab.set_frame_rate(10)
  catch_him(tab, room: "Laundry", tick: tick_at(10))
  tab
}

fn advice(tab: BrowserTab) -> Text { tab.texts(css(".advice"))[0] }

test "he's revealed in his locker, and then his whole day plays once" {
  set_time_limit(300s)
  tab = caught_in_the_laundry()

  // The laundry's floor starts at (−640, 216), and its locker is 141 along.
  expect position_of(tab, ".whereabouts") == (-499.0, 216.0) and tab.is_visible("Oh, bother.")
  wait(3s)
  expect clock_text(tab) == "10:00"

  expect becomes_true(10s, () => advice(tab) == "08:45 Does his exercises on the railing.")
  expect not tab.is_visible("Oh, bother.")
  tab.click("4×")
  expect becomes_true(20s, () => advice(tab) == "03:35 Tiptoes to the sail loft.")
  expect becomes_true(20s, () => tab.count(role(:button, "Play")) == 1)
  expect clock_text(tab) == "06:00"
}

test "the diary tells his morning, and a line of it can be played" {
  set_time_limit(120s)
  tab = caught_in_the_laundry()
  expect tab.texts(css("#diary button"))[..5] == [
    "06:00 Hides in the sail loft locker, a step away from Jonah Pike.",
    "08:35 Tiptoes to the aft catwalk.",
    "08:45 Does his exercises on the railing.",
    "08:55 Tiptoes to the laundry.",
    "09:15 Hides in the laundry locker, a step away from Felix Lind.",
  ]
  expect tab.texts(css("#diary button"))[12] == "18:40 Dozes in the blue cabin locker."

  tab.click("08:45 Does his exercises on the railing.")
  tab.click("Pause")
  expect position_of(tab, ".whereabouts") == (-400.0, -4.0)
  expect tab.texts(css("#diary [aria-current]")) == ["08:45 Does his exercises on the railing."]

  // The reveal was cut short, and doesn't restart the replay when its time is up.
  wait(5s)
  expect clock_text(tab) == "08:45"
}

test "he's revealed to a player who runs out of keys too" {
  tab = open_voyage(1)
  for room in ["Galley", "Bridge", "Library"] { open_locker(tab, room) }
  expect tab.is_visible("Missed me!") and position_of(tab, ".whereabouts") == (-179.0, -4.0)
}

fn diary_after_losing(number: Int, browser: Str) -> List<Text> {
  tab = open_voyage(number, browser: browser)

  // He never hides in these.
  for room in ["Rudder room", "Bridge", "Library"] { open_locker(tab, room) }
  expect tab.is_visible("He got away")
  tab.texts(css("#diary button"))
}

test "a voyage that's opened twice has the same diary, line for line" {
  set_time_limit(120s)
  diary = diary_after_losing(77, "one")
  expect diary.size == 21 and diary == diary_after_losing(77, "other")
}

test "leaving during the reveal or the replay gives an ordinary day, with him hidden" {
  set_time_limit(180s)
  tab = caught_in_the_laundry()
  wait(each(1s, 4s))
  tab.click("Next voyage")
  wait(5s)
  expect clock_text(tab) == "09:35" and tab.count(css(".culprit")) == 0
}

test "a double click on his locker doesn't skip the reveal" {
  set_time_limit(120s)
  tab = open_voyage(1)
  tab.resize(each(390, 1366), 800)
  choose(tab, "Sail loft")
  tab.double_click("Open the locker")
  expect tab.is_visible("Oh, bother.") and tab.is_visible("Voyage 1")
}

test "the camera closes in on him, unless it's told not to follow" {
  set_time_limit(120s)
  tab = caught_in_the_laundry()
  wait(4s)
  expect tab.bounding_box(css(".picture")).width > 2.0 * tab.bounding_box(css(".stage")).width
  tab.click("Follow him")
  wait(2s)
  expect tab.bounding_box(css(".picture")).width <= tab.bounding_box(css(".stage")).width
}

fn is_ship_on_screen(tab: BrowserTab, window_height: Int) -> Bool {
  stage = tab.bounding_box(css(".stage"))
  stage.y > -1.0 and stage.y + stage.height < F64(window_height) + 1.0
}

test "on a small phone, the diary doesn't scroll the reveal off the screen" {
  set_time_limit(120s)
  tab = open_voyage(1)
  tab.resize(375, 553)
  wind_to(tab, tick_at(13))
  open_locker(tab, "Laundry")
  wait(1s)
  expect tab.is_visible("Oh, bother.") and is_ship_on_screen(tab, 553)
}

fn is_diary_keeping_pace(tab: BrowserTab) -> Bool {
  (list, line) = (tab.bounding_box(css("#diary")), tab.bounding_box(css("#diary [aria-current]")))
  line.y > list.y - 1.0 and line.y + line.height < list.y + list.height + 1.0
}

// These are too short for the whole page: a phone both ways up, a tablet and a magnified laptop.
const short_windows = [(375, 553), (844, 390), (900, 600), (1280, 400)]

fn lose_in_window(width: Int, height: Int) -> BrowserTab {
  tab = open_voyage(1)
  tab.resize(width, height)
  tab.set_frame_rate(4)
  wind_to(tab, tick_at(23))
  for room in ["Galley", "Bridge", "Library"] { open_locker(tab, room) }
  wait(1s)
  tab
}

test "in any window, the ship stays on the screen from the reveal to the end of the replay" {
  set_time_limit(300s)
  (width, height) = each(short_windows)
  tab = lose_in_window(width, height)
  expect tab.is_visible("Missed me!") and is_ship_on_screen(tab, height)

  wait(3s)
  tab.click("4×")
  var captions = Set<Text>()
  while tab.count(role(:button, "Pause")) == 1 {
    expect is_ship_on_screen(tab, height) and is_diary_keeping_pace(tab)
    captions.add(advice(tab))
    wait(1s)
  }

  expect captions.size > 5
}

test "in any window, asking for the replay or for a line of it brings the ship onto the screen" {
  set_time_limit(300s)
  (width, height) = each(short_windows)
  tab = lose_in_window(width, height)
  for button in ["Replay", "08:45 Does his exercises on the railing."] {
    tab.scroll_by(css(".diagram"), 0.0, 2000.0)
    expect not is_ship_on_screen(tab, height)
    tab.click(button)
    wait(1s)
    expect is_ship_on_screen(tab, height)
  }
}

test "a player who scrolls away from the ending is left there" {
  set_time_limit(300s)
  tab = lose_in_window(375, 553)
  tab.set_frame_rate(10)
  tab.scroll_by(css(".diagram"), 0.0, 2000.0)
  for _ in 0..8 {
    wait(1s)
    expect not is_ship_on_screen(tab, 553)
  }

  expect advice(tab).starts_with("08:")
}
