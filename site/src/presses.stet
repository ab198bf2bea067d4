// Holds each tap and click, anywhere on the page, to what was under it when it began.
import browser

// What the latest press began on, until its click comes.
var pressed: Element? = none

// These listeners hear each event before any control does.
pub fn watch(root: HTMLElement) {
  root.on_pointerdown(event => @pressed = control_of(event), capture: true)
  root.on_mousedown(event => guard_focus(event), capture: true)
  root.on_click(event => guard_click(event), capture: true)
}

// A finger's `mousedown` and `click` come after it lifts, and go to whatever is there by then.
fn has_strayed(event: MouseEvent) -> Bool { @pressed is not none and @pressed != control_of(event) }

fn guard_focus(event: MouseEvent) {
  if has_strayed(event) { event.prevent_default() }
}

fn guard_click(event: MouseEvent) {
  is_from_key = event.detail == 0
  if is_from_key { return }
  if has_strayed(event) { event.stop_propagation() }
  @pressed = none
}

// An icon is part of its button.
fn control_of(event: MouseEvent) -> Element? {
  target = try event.target_element
  if target.closest("button") is some(button) { button } else { target }
}
