// Holds each tap and click, anywhere on the page, to what was under it when it began, and has a
// double do what one press does.
import browser
import widgets/dialog { Dialog }

// A press is the second half of a double if it begins this soon after a tap or a click, and this
// many pixels from it at most.
const double_ms = 500.0
const double_reach = 30.0

// `words` are what the control said at the time, since a button may change its job.
data Press { control: Element, words: Text?, is_second_half: Bool }

// Where and when a tap or a click ended. For a double, `control` is that of its first half.
data Tap { control: Element, x: F64, y: F64, time: F64 }

// This lasts until the press's click comes, or it turns into a drag.
var latest: Press? = none
var last_tap: Tap? = none

// The page's outermost element, which hears every press outside a dialog.
pub view GuardedMain(children: view(), ...main) {
  <main ... on.mount={intercept(element)} on.pointerdown={begin(event)} on.pointerup={end(event)}>
    children()
  </main>
}

// Events don't bubble out of a dialog, so each has to hear its own.
pub view GuardedDialog(on.close, children: view(), ...dialog) {
  <Dialog ... on.close={on.close()} on.pointerdown={begin(event)} on.pointerup={end(event)}>
    children()
  </Dialog>
}

pub fn makes_a_double(event: PointerEvent) -> Bool {
  @last_tap is some(tap) and event.time_stamp - tap.time <= double_ms and is_near_last_tap(event)
}

pub fn is_near_last_tap(event: PointerEvent) -> Bool {
  @last_tap is some(tap) and (event.client_x - tap.x).hypot(event.client_y - tap.y) <= double_reach
}

// A drag or a pinch is no part of a double.
pub fn turn_into_drag() { (@latest, @last_tap) = (none, none) }

fn begin(event: PointerEvent) {
  control = control_of(browser.event_of(event.handle) else panic("the event is over"))

  // If what was last tapped has gone, it may have been covering this button.
  counts_anyway =
    control.closest("[data-repeats]") is not none and @last_tap?.control.is_connected == true
  if counts_anyway or not makes_a_double(event) { @last_tap = none }
  @latest = Press { control, words: words_on(control), is_second_half: @last_tap is not none }
}

fn end(event: PointerEvent) {
  press = @latest else return
  if event.button != 0 { return }
  control = @last_tap?.control else press.control
  @last_tap = Tap { control, x: event.client_x, y: event.client_y, time: event.time_stamp }
}

// A finger's `mousedown` and `click` come after it lifts, and go to whatever is there by then.
// These listeners hear them before any control does.
fn intercept(root: HTMLElement) {
  root.on_mousedown(event => guard_focus(event), capture: true)
  root.on_click(event => guard_click(event), capture: true)
}

// A double click that stays on the same text still selects a word.
fn guard_focus(event: MouseEvent) {
  press = @latest else return
  if control_of(event) != (@last_tap?.control else press.control) { event.prevent_default() }
}

fn guard_click(event: MouseEvent) {
  is_from_key = event.detail == 0
  if is_from_key { return }
  press = @latest.take() else return
  control = control_of(event)
  if press.is_second_half or control != press.control or words_on(control) != press.words {
    event.stop_propagation()
  }
}

// An icon is part of its button.
fn control_of(event: Event) -> Element {
  target = event.target_element else panic("a press is always on an element")
  if target.closest("button") is some(button) { button } else { target }
}

fn words_on(control: Element) -> Text? {
  if control.matches("button") { control.text_content } else { none }
}
