// Tells a press that's aimed at the chart from a stray one, which lands there only because the page
// has changed under the pointer. Stet drops a stray click, but the chart paints before any click.
import browser

// These are milliseconds, and then pixels, between the halves of a double press.
const double_press_time = 500.0
const mouse_drift = 10.0
const finger_drift = 32.0

// The end of the latest press that wasn't on the chart.
var last_release: browser.PointerEvent? = none

// The listeners last as long as the chart does.
pub fn watch(chart: Element) {
  window.on_pointerup(
    event => if not chart.contains(event.target_element) { @last_release = event },
    capture: true,
  )
}

// It's the second half of a double press, and what took the first half has gone.
pub fn is_stray(press: PointerEvent) -> Bool {
  first = @last_release else return false
  drift = if first.pointer_type == "mouse" { mouse_drift } else { finger_drift }
  press.time_stamp - first.time_stamp < double_press_time
    and (press.client_x - first.client_x).hypot(press.client_y - first.client_y) <= drift
    and first.target_element?.get_bounding_client_rect().width == 0.0
}
