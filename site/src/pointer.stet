// Painting with a mouse, a pen or a finger. A stroke follows only the device that began it.
import browser
import ./weaving/cartoon { Spot }
import ./drawing/layout { stage_height, stage_width }
import ./hand
import ./screen

// A pen is like a mouse in one way, and like a finger in another.
// - A device that hovers goes on moving after it's let go, so a move doesn't show that it's held.
// - The browser interrupts a mouse to open its menu, and the stroke was still meant. It interrupts
//   a pen or a finger when it takes the touch for something else, such as a palm.
table Device | hovers: Bool | keeps_interrupted_stroke: Bool {
  mouse      | true         | true
  pen        | true         | false
  finger     | false        | false
}

fn device_of(event: PointerEvent) -> Device {
  if event.touch { :finger } else if event.pen { :pen } else { :mouse }
}

// The pointer that's down on the loom. It keeps its grip until it's let go, even after Escape.
data Grip { id: Int, device: Device, in_window: (F64, F64) }

var grip: Grip? = none

pub live is_down = @grip is not none

// Who has the tool down, as one pointer sees it.
type Holder = nobody | keyboard | this_pointer | other_pointer

fn holder(event: PointerEvent) -> Holder {
  match @grip {
    some(held) => if held.id == event.id { :this_pointer } else { :other_pointer }
    none => if hand.stroke is none { :nobody } else { :keyboard }
  }
}

// A press takes the tool over from the keyboard, but not from a pointer, so a palm does no harm.
pub fn press(event: PointerEvent) {
  if event.button != 0 or holder(event) == :other_pointer or screen.showing != :loom { return }

  // After a missed release, the loom still has hold of the mouse, and gets a press from anywhere.
  if not (0.0 <= event.x <= event.width and 0.0 <= event.y <= event.height) { return }
  @grip = Grip { id: event.id, device: device_of(event), in_window: in_window(event) }
  hand.press(spot_of(event))
}

pub fn follow(event: PointerEvent) {
  if holder(event) is :keyboard | :other_pointer { return }

  // A scroll repeats the last move, which can't say whether the button is still held.
  if edit @grip is some(held) and held.device.hovers {
    if held.in_window == in_window(event) { return }
    held.in_window = in_window(event)
  }

  hand.move_to(spot_of(event))
}

pub fn leave(event: PointerEvent) {
  if holder(event) is :nobody | :this_pointer { hand.move_away() }
}

pub fn release(event: PointerEvent) {
  if holder(event) == :this_pointer { finish_stroke() }
}

pub fn interrupt(event: PointerEvent) {
  if holder(event) != :this_pointer { return }
  if device_of(event).keeps_interrupted_stroke { finish_stroke() } else { drop_stroke() }
}

// The browser's menu can take a release. The page then finds the button up, or pressed afresh. That
// may be anywhere, so these hear the whole page, before the element that was aimed at does.
pub fn watch_for_missed_release() {
  document.on_pointerdown(event => notice_release(event.pointer_id), capture: true)
  document.on_pointermove(
    event => if (event.buttons & 1) == 0 { notice_release(event.pointer_id) },
    capture: true,
  )
}

fn notice_release(id: Int) {
  if @grip is some(held) and held.id == id and held.device.hovers { finish_stroke() }
}

// Drops the stroke of a mouse or a pen. A finger makes no click until it's lifted, so a click never
// belongs to a finger's stroke that's still under way.
pub fn take_back_click() {
  if @grip is some(held) and held.device != :finger { drop_stroke() }
}

fn finish_stroke() {
  @grip = none
  hand.lift()
}

fn drop_stroke() {
  @grip = none
  hand.cancel()
}

fn in_window(event: PointerEvent) -> (F64, F64) { (event.client_x, event.client_y) }

fn spot_of(event: PointerEvent) -> Spot {
  layout.spot_at(event.x * stage_width / event.width, event.y * stage_height / event.height)
}
