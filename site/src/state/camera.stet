// Which part of the ship is in view. The player moves it, and so does the game.
import extra/zoomable { Zoom, Zoomable }
import ../scene/layout { Point, picture_height, picture_left, picture_top, picture_width }
import ./frames { frame_after }

const phone_width = 760
const glide_seconds = 0.8

// These are how briskly the view closes on its goal, per second.
const glide_rate = 8.0
const follow_rate = 3.5

var zoom = overview()

fn is_on_phone() -> Bool { Window.size().0 < phone_width }

// The whole ship would be too small to use on a phone, so there it starts closer in.
fn overview() -> Zoom {
  Zoom.new(scale: if is_on_phone() { 2.0 } else { 1.0 })
}

fn close_up(point: Point) -> Zoom {
  x = (point.x - picture_left) / picture_width
  y = (point.y - picture_top) / picture_height
  Zoom.new(scale: if is_on_phone() { 5.0 } else { 2.7 }, x: x, y: y)
}

fn approach(goal: Zoom, rate: F64, seconds: F64) {
  share = 1.0 - (-rate * seconds).exp()
  @zoom = Zoom.new(
    scale: @zoom.scale + (goal.scale - @zoom.scale) * share,
    x: @zoom.x + (goal.x - @zoom.x) * share,
    y: @zoom.y + (goal.y - @zoom.y) * share,
  )
}

action glide_to(goal: Zoom) {
  restart if running

  if not Window.matches_media("(prefers-reduced-motion: reduce)") {
    var frame = await Window.next_frame(), seconds = 0.0, elapsed = 0.0
    while elapsed < glide_seconds {
      (frame, seconds) = await frame_after(frame)
      approach(goal, glide_rate, seconds)
      elapsed += seconds
    }
  }

  @zoom = goal
}

pub fn look_at(point: Point) { glide_to(close_up(point)) }

// This keeps the scale, and does nothing if the whole ship is in view.
pub fn pan_to(point: Point) {
  goal = close_up(point)
  if @zoom.scale > 1.0 { glide_to(Zoom.new(scale: @zoom.scale, x: goal.x, y: goal.y)) }
}

pub fn pull_back() { glide_to(overview()) }

// In a short window the page scrolls, and the ship may be off the top of it. Her caption comes back
// with her, if there's room for both.
pub fn scroll_to_ship() {
  Window.scroll_into_view("advice")
  Window.scroll_into_view("stage")
}

// Call this on each frame to trail something that moves.
pub fn follow(point: Point, seconds: F64) {
  glide_to.stop()
  approach(close_up(point), follow_rate, seconds)
}

pub view Lens(children: view()) {
  <Zoomable
    label="Cutaway of the airship"
    zoom={edit @zoom}
    fills={true}
    wheel_zooms={true}
    most={8.0}
  >
    children()
  </Zoomable>
}
