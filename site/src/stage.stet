// The canvas that shows the loom, and takes the weaver's strokes.
import browser
import ./along
import ./weaving/cartoon { Spot }
import ./cutting
import ./drawing/layers { Pen, sharpness }
import ./drawing/layout { stage_height, stage_width }
import ./drawing/marks
import ./drawing/rulers
import ./drawing/scene { Scenery }
import ./hand
import ./keys
import ./slit_control
import ./work

data Pointer { id: Int, is_finger: Bool, in_window: (F64, F64) }

// Only the pointer that began a stroke can carry it on, so a resting palm does no harm.
var painting_pointer: Pointer? = none

// Where the latest click was, or the first of them if it was a double or triple click.
var is_first_click_on_loom = false

fn is_intruder(event: PointerEvent) -> Bool {
  @painting_pointer is some(pointer) and pointer.id != event.id
}

// While the keyboard has the tool down, a mouse that's nudged mustn't drag it along.
fn may_steer(event: PointerEvent) -> Bool {
  if @painting_pointer is some(pointer) { pointer.id == event.id } else { hand.stroke is none }
}

fn spot_of(event: PointerEvent) -> Spot {
  layout.spot_at(event.x * stage_width / event.width, event.y * stage_height / event.height)
}

fn put_down(event: PointerEvent) {
  if event.button != 0 or is_intruder(event) or not along.is_painting { return }

  // After a missed release, the loom still has hold of the mouse, and gets a press from anywhere.
  if not (0.0 <= event.x <= event.width and 0.0 <= event.y <= event.height) { return }
  @painting_pointer = Pointer {
    id: event.id,
    is_finger: event.touch,
    in_window: (event.client_x, event.client_y),
  }

  hand.press(spot_of(event))
}

fn follow(event: PointerEvent) {
  if not may_steer(event) { return }

  // A scroll repeats the mouse's last move, which can't say whether the button is still held.
  if edit @painting_pointer is some(pointer) and not pointer.is_finger {
    if pointer.in_window == (event.client_x, event.client_y) { return }
    pointer.in_window = (event.client_x, event.client_y)
  }

  hand.move_to(spot_of(event))
}

fn let_go(id: Int, is_dropped: Bool = false) {
  if @painting_pointer?.id != id { return }
  @painting_pointer = none
  if is_dropped { hand.cancel() } else { hand.lift() }
}

// The browser's menu can take a release. The page then finds the button up, or pressed afresh.
fn notice_release(event: browser.PointerEvent) {
  is_still_held = event.type == "pointermove" and (event.buttons & 1) == 1
  if event.pointer_type != "touch" and not is_still_held { let_go(event.pointer_id) }
}

// A button may go at the first half of a double click, so that the second lands on the loom. Only
// mousedown counts the clicks, and it comes just after the pointerdown that has begun a stroke.
fn drop_stray_click(event: MouseEvent) {
  if event.detail <= 1 {
    @is_first_click_on_loom = event.target?.as<Element>()?.id == "stage"
  } else if not @is_first_click_on_loom and @painting_pointer is some(pointer) {
    if not pointer.is_finger { let_go(pointer.id, is_dropped: true) }
  }
}

// These hear the whole page, before the element that was aimed at does.
fn watch_mouse() {
  document.on_mousedown(event => drop_stray_click(event), capture: true)
  document.on_pointerdown(event => notice_release(event), capture: true)
  document.on_pointermove(event => notice_release(event), capture: true)
}

// A click or a touch gives the focus too, but not visibly.
fn take_focus() {
  if hand.stroke is none and document.query_selector("#stage:focus-visible") is not none {
    keys.show_tool()
  }
}

fn lose_focus() {
  if @painting_pointer is not none { return }
  hand.lift()
  hand.move_away()
}

pub view Stage() {
  var scenery = Scenery()
  var pen: Pen? = none
  var graphics_resets = 0
  live place = if cutting.is_down {
    "hanging up"
  } else if along.is_open {
    "woven up through row {along.place + 1}"
  } else {
    "on the loom"
  }

  // A reset of the browser's graphics wipes every canvas, including the scenery's own.
  fn start_afresh() {
    @scenery = Scenery()
    @graphics_resets += 1
  }

  task draw_on_loom {
    run while @pen is not none and along.is_painting
    restart on @graphics_resets,
      work.painted,
      work.limit,
      work.unwoven.waiting.size,
      hand.stroke,
      hand.cursor,
      hand.reach,
      slit_control.shows_marks

    target = @pen else return
    scene.clear(target)
    @scenery.draw_on_loom(target, work.woven, work.unwoven.waiting, hand.stroke)
    if slit_control.shows_marks { marks.draw_joins(target, work.woven) }
    if hand.cursor is some(cursor) { marks.draw_cursor(target, cursor, hand.reach) }
  }

  task draw_cut_down {
    run while @pen is not none and cutting.is_down
    restart on @graphics_resets,
      work.painted,
      work.limit,
      cutting.cut,
      cutting.turn,
      cutting.picked,
      cutting.is_moving

    target = @pen else return
    scene.clear(target)
    if cutting.cut < 1.0 {
      @scenery.draw_cutting(target, work.woven, cutting.cut)
    } else {
      @scenery.draw_hanging(target, work.woven, cutting.turn)
    }

    if cutting.picked is some(picked) and not cutting.is_moving {
      @scenery.single_out(target, picked.among(work.woven.bobbins), cutting.side)
    }
  }

  task draw_along {
    run while @pen is not none and along.is_open
    restart on @graphics_resets, work.painted, work.limit, along.place, along.picked

    target = @pen else return
    scene.clear(target)
    @scenery.draw_woven_through(target, work.woven, along.place, along.picked)
    rulers.draw(target, along.place, along.picked?.pass)
  }

  <div class="stage">
    <canvas
      id="stage"
      width={stage_width * sharpness}
      height={stage_height * sharpness}
      role="application"
      tabindex="0"
      aria-describedby="crossing"
      aria-label="The {cutting.side.name} of the tapestry, {@place}"
      class.paintable={along.is_painting}
      on.mount={
        @pen = element.get_context("2d")
        element.on_contextrestored(_ => start_afresh())
        watch_mouse()
      }
      on.keydown={if @painting_pointer is none { keys.steer(event) }}
      on.focus={take_focus()}
      on.blur={lose_focus()}
      on.pointerdown={put_down(event)}
      on.pointermove={follow(event)}
      on.pointerup={let_go(event.id)}
      on.pointerleave={if may_steer(event) { hand.move_away() }}
      on.pointercancel={let_go(event.id, is_dropped: event.touch or event.pen)}
    ></canvas>
  </div>
}
