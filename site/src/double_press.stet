// The first half of a double click or tap may leave some other part of the sky under the second.
// This remembers such first halves, so that the sky can ignore what follows them.
import browser

// Where a click or a tap was in the window, in pixels, and when.
data Tap { x: F64, y: F64, ms: F64 }

// A press that's this close to a tap, in pixels and in time, is its second half.
const reach = 30.0
const lasts_ms = 500.0

var recent: List<Tap> = []

fn Tap.is_recent_at(self, ms: F64) -> Bool { ms - @ms < lasts_ms }

fn remember(first: Tap) {
  @recent.retain(tap => tap.is_recent_at(first.ms))
  @recent.push(first)
}

// This listens on the window, so that it hears every button, including a widget's.
pub fn watch_buttons() {
  window.on_click(click => {
    // A key's click has a count of 0, and is at no spot.
    if click.detail > 0 and click.target?.as<Element>()?.closest("button") is not none {
      // The browser's own time stamp doesn't follow a test's clock, as a handler's does.
      remember(Tap { x: click.client_x, y: click.client_y, ms: window.performance.now() })
    }
  }, capture: true)
}

// Call this with the click or the tap that has just placed a post.
pub fn note_post(click: PointerEvent) {
  remember(Tap { x: click.client_x, y: click.client_y, ms: click.time_stamp })
}

pub fn is_second_half(press: PointerEvent) -> Bool {
  @recent.any(first => {
    first.is_recent_at(press.time_stamp)
      and (press.client_x - first.x).hypot(press.client_y - first.y) <= reach
  })
}
