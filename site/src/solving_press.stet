// The ending brings the map into view, which puts something else under the finger that solved the
// camp. This keeps a second press there from reaching it.
import browser

const dead_time = 1s
const dead_radius = 30.0

// `x` and `y` are in the window, and `scroll` is how far down the page that was.
data Press { x: F64, y: F64, scroll: F64, time: MonotonicTime }

var latest: Press? = none
var solving: Press? = none
var is_ignoring = false

pub fn note_solve() { @solving = @latest }

fn press_of(event: browser.PointerEvent) -> Press {
  (x, y) = (event.client_x, event.client_y)
  Press { x, y, scroll: event.page_y - y, time: Clock.monotonic() }
}

fn Press.strays_from(self, first: Press) -> Bool {
  @time - first.time <= dead_time
    and (@x - first.x).hypot(@y - first.y) <= dead_radius
    and (@scroll - first.scroll).abs() >= 1.0
}

// Any press may turn out to be the solving one or its repeat, so these listeners hear them all, and
// before the controls in the page do.
pub fn guard(page: HTMLElement) {
  page.on_pointerdown(begin, capture: true)
  page.on_mousedown(event => ignore_if_stray(event), capture: true)
  page.on_pointerup(event => if not @is_ignoring { @latest = press_of(event) }, capture: true)

  // A click that counts no presses came from a key.
  page.on_click(event => if event.detail > 0 { ignore_if_stray(event) }, capture: true)
}

fn begin(event: browser.PointerEvent) {
  @is_ignoring = @solving is some(first) and press_of(event).strays_from(first)
  if @is_ignoring { event.stop_propagation() }
}

fn ignore_if_stray(event: Event) {
  if not @is_ignoring { return }
  event.stop_propagation()
  event.prevent_default()
}
