// A double click on a button is one press, and paints nothing. This doesn't cover touch.
import browser
import ./pointer

// Where the latest click was, or the first of them if it was a double or triple click.
var is_first_click_on_loom = false

// These hear the whole page, before the element that was aimed at does.
pub fn watch() {
  document.on_click(event => drop_second_press(event), capture: true)
  document.on_mousedown(event => drop_stray_stroke(event), capture: true)
}

// A button that people press in quick runs is let off, by its attribute data-every-click-counts.
fn drop_second_press(event: MouseEvent) {
  button = event.target?.as<Element>()?.closest("button:not([data-every-click-counts])")
  if event.detail == 2 and button is not none { event.stop_propagation() }
}

// A button may go at the first half of a double click, so that the second lands on the loom. Only
// mousedown counts the clicks, and it comes just after the pointerdown that has begun a stroke.
fn drop_stray_stroke(event: MouseEvent) {
  if event.detail <= 1 {
    @is_first_click_on_loom = event.target?.as<Element>()?.id == "stage"
  } else if not @is_first_click_on_loom {
    pointer.take_back_click()
  }
}
