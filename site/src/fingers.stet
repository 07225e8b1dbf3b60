// Tells the pen when a pinch begins and ends. This listens on the window, since one of a pinch's
// fingers may be off the sky.
import browser
import page
import ./frame
import ./pen

// Where a finger came down in the window. One that's off the sky is resting until it slides, as the
// thumb that holds a phone is.
data Finger { x: F64, y: F64, is_resting: Bool }

var touching = Map<Int, Finger>()

pub fn watch() {
  window.on_pointerdown(event => land(event), capture: true)
  window.on_pointermove(event => follow(event), capture: true)
  window.on_pointerup(event => lift(event), capture: true)
  window.on_pointercancel(event => lift(event), capture: true)
}

fn land(event: browser.PointerEvent) {
  if event.pointer_type != "touch" { return }

  // A primary finger is the only one that's down, even if the page never heard the others lift.
  if event.is_primary {
    @touching.clear()
    tell_pen()
  }

  is_on_sky = event.target?.as<Element>()?.closest("#sky") is not none
  @touching[event.pointer_id] = Finger {
    x: event.client_x,
    y: event.client_y,
    is_resting: not is_on_sky,
  }

  tell_pen()
}

fn follow(event: browser.PointerEvent) {
  if edit @touching.get(event.pointer_id) is some(finger) and finger.is_resting {
    sky = page.rect("#sky") else panic("the sky is always drawn")
    cell = frame.cell * sky.width / frame.width
    slid = (event.client_x - finger.x).hypot(event.client_y - finger.y)
    finger.is_resting = slid < pen.least_drag * cell
    tell_pen()
  }
}

fn lift(event: browser.PointerEvent) {
  if @touching.swap_remove(event.pointer_id) is not none { tell_pen() }
}

fn tell_pen() {
  if @touching.count((_, finger) => not finger.is_resting) >= 2 { pen.begin_pinch() }
  if @touching.is_empty() { pen.end_pinch() }
}
