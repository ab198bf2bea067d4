// Decides which taps and clicks count, anywhere on the page. Each is held to what was under it when
// it began, and the second half of a double does nothing.
import browser
import widgets/dialog { Dialog }

// A press is the second half of a double if it begins this soon after a tap or a click, and this
// many pixels from it at most.
const double_ms = 500.0
const double_reach = 30.0

// Where and when a tap or a click ended. For a double, `control` is that of its first half.
data Tap { control: Element, x: F64, y: F64, time: F64 }

// `words` are what the control said at the time, since a button may change its job. `first_half`
// is the tap that this press doubles.
pub type Press { control: Element, words: Text?, first_half: Tap? }

// This lasts until the press's click comes, or it turns into a drag.
var latest: Press? = none

// The tap that a press could double.
var last_tap: Tap? = none

// ## The rule

// Judges a press as it begins. The answer stays with it, whatever is pressed afterward.
pub fn Press.of(event: PointerEvent) -> Press {
  control = control_of(browser.event_of(event.handle) else panic("the event is over"))
  Press { control, words: words_on(control), first_half: tap_doubled_by(event, control) }
}

pub fn Press.is_second_half(self) -> Bool { @first_half is not none }

// What it's on, or for a second half, what the double began on.
fn Press.first_control(self) -> Element { @first_half?.control else @control }

fn tap_doubled_by(event: PointerEvent, control: Element) -> Tap? {
  tap = try tap_near(event)

  // Some buttons count every press. But if what was tapped has gone, it may have been covering one.
  counts_anyway = control.closest("[data-repeats]") is not none and tap.control.is_connected
  if event.time_stamp - tap.time <= double_ms and not counts_anyway { tap } else { none }
}

// A second half that moves doesn't become a drag until it has left the tap's reach.
pub fn Press.is_only_slipping(self, move: PointerEvent) -> Bool {
  @is_second_half() and tap_near(move) is not none
}

fn tap_near(event: PointerEvent) -> Tap? {
  tap = try @last_tap
  if (event.client_x - tap.x).hypot(event.client_y - tap.y) <= double_reach { tap } else { none }
}

// ## Following a press

// The page's outermost element, which hears every press outside a dialog.
pub view GuardedMain(children: view(), ...main) {
  <main ... on.mount={intercept(element)} on.pointerdown={begin(event)} on.pointerup={end(event)}>
    children()
  </main>
}

// Events don't bubble out of a dialog, so each has to hear its own.
pub view GuardedDialog(on.close, children: view(), ...dialog) {
  <Dialog ... on.close={on.close()} on.pointerdown={begin(event)} on.pointerup={end(event)}>
    children()
  </Dialog>
}

// A run of quick presses is over as soon as one comes that's no part of it.
fn begin(event: PointerEvent) {
  press = Press.of(event)
  (@latest, @last_tap) = (press, press.first_half)
}

fn end(event: PointerEvent) {
  control = @latest?.first_control() else return
  if event.button != 0 { return }
  @last_tap = Tap { control, x: event.client_x, y: event.client_y, time: event.time_stamp }
}

// A drag or a pinch is no part of a double.
pub fn turn_into_drag() { (@latest, @last_tap) = (none, none) }

// ## Guarding the controls

// A finger's `mousedown` and `click` come after it lifts, and go to whatever is there by then.
// These listeners hear them before any control does.
fn intercept(root: HTMLElement) {
  root.on_mousedown(event => guard_focus(event), capture: true)
  root.on_click(event => guard_click(event), capture: true)
}

// A double click that stays on the same text still selects a word.
fn guard_focus(event: MouseEvent) {
  press = @latest else return
  if control_of(event) != press.first_control() { event.prevent_default() }
}

fn guard_click(event: MouseEvent) {
  is_from_key = event.detail == 0
  if is_from_key { return }
  press = @latest.take() else return
  control = control_of(event)
  if press.is_second_half() or control != press.control or words_on(control) != press.words {
    event.stop_propagation()
  }
}

// An icon is part of its button.
fn control_of(event: Event) -> Element {
  target = event.target_element else panic("a press is always on an element")
  if target.closest("button") is some(button) { button } else { target }
}

fn words_on(control: Element) -> Text? {
  if control.matches("button") { control.text_content } else { none }
}
