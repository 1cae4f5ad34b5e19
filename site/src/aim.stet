// Tells a press that's aimed at the chart from a stray one, which lands there only because the page
// has changed under the pointer. Stet drops a stray click, but the chart paints before any click.
import browser

// These are milliseconds, and then pixels, between the halves of a double press.
const double_press_time = 500.0
const mouse_drift = 10.0
const finger_drift = 32.0

// Some browsers never say that a scroll has ended, so one that's this many milliseconds old has.
const scroll_silence = 250.0

// When the page last moved, if it's still being scrolled.
var scrolled_at: F64? = none

// The end of the latest press that wasn't on the chart.
var last_release: browser.PointerEvent? = none

// The listeners last as long as the chart does.
pub fn watch(chart: Element) {
  window.on_scroll(event => @scrolled_at = event.time_stamp, capture: true)
  window.on_scrollend(_ => @scrolled_at = none, capture: true)
  window.on_pointerup(
    event => if not chart.contains(event.target_element) { @last_release = event },
    capture: true,
  )
}

pub fn is_stray(press: PointerEvent) -> Bool { stops_glide(press) or ends_double_press(press) }

// A finger that's put on a moving page is there to stop it, or to send it on.
fn stops_glide(press: PointerEvent) -> Bool {
  press.touch and @scrolled_at is some(time) and press.time_stamp - time < scroll_silence
}

// It's the second half of a double press, and what took the first half has gone.
fn ends_double_press(press: PointerEvent) -> Bool {
  first = @last_release else return false
  drift = if first.pointer_type == "mouse" { mouse_drift } else { finger_drift }
  press.time_stamp - first.time_stamp < double_press_time
    and (press.client_x - first.client_x).hypot(press.client_y - first.client_y) <= drift
    and first.target_element?.get_bounding_client_rect().width == 0.0
}
