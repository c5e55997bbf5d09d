// The canvas that shows the loom. It hands its events to pointer.stet and keys.stet.
import browser
import ./along
import ./cutting
import ./drawing/layers { Pen, sharpness }
import ./drawing/layout { stage_height, stage_width }
import ./drawing/marks
import ./drawing/rulers
import ./drawing/scene { Scenery }
import ./hand
import ./keys
import ./moving_bobbin
import ./pointer
import ./screen
import ./slit_control
import ./work

pub view Stage() {
  var scenery = Scenery()
  var pen: Pen? = none
  var graphics_resets = 0
  live description = match screen.showing {
    :loom => "The back of the tapestry, on the loom"
    :hanging => "The {cutting.side.name} of the tapestry, hanging up"
    :along => "The back of the tapestry, woven up through row {along.place + 1}"
  }

  // A reset of the browser's graphics wipes every canvas, including the scenery's own.
  fn start_afresh() {
    @scenery = Scenery()
    @graphics_resets += 1
  }

  task draw_on_loom {
    run while @pen is not none and screen.showing == :loom
    restart on @graphics_resets,
      work.painted,
      work.limit,
      moving_bobbin.unwoven.waiting.size,
      hand.stroke,
      hand.cursor,
      hand.reach,
      slit_control.shows_marks

    target = @pen else return
    scene.clear(target)
    @scenery.draw_on_loom(target, work.woven, moving_bobbin.unwoven.waiting, hand.stroke)
    if slit_control.shows_marks { marks.draw_joins(target, work.woven) }
    if hand.cursor is some(cursor) { marks.draw_cursor(target, cursor, hand.reach) }
  }

  task draw_cut_down {
    run while @pen is not none and screen.showing == :hanging
    restart on @graphics_resets,
      work.painted,
      work.limit,
      cutting.cut,
      cutting.turn,
      cutting.picked,
      cutting.is_moving

    target = @pen else return
    scene.clear(target)
    if cutting.cut < 1.0 {
      @scenery.draw_cutting(target, work.woven, cutting.cut)
    } else {
      @scenery.draw_hanging(target, work.woven, cutting.turn)
    }

    if cutting.picked is some(picked) and not cutting.is_moving {
      @scenery.single_out(target, picked.among(work.woven.bobbins), cutting.side)
    }
  }

  task draw_along {
    run while @pen is not none and screen.showing == :along
    restart on @graphics_resets, work.painted, work.limit, along.place, along.picked

    target = @pen else return
    scene.clear(target)
    @scenery.draw_woven_through(target, work.woven, along.place, along.picked)
    rulers.draw(target, along.place, along.picked?.pass)
  }

  <div class="stage">
    <canvas
      id="stage"
      width={stage_width * sharpness}
      height={stage_height * sharpness}
      role="application"
      tabindex="0"
      aria-describedby="crossing"
      aria-label={@description}
      class.paintable={screen.showing == :loom}
      on.mount={
        @pen = element.get_context("2d")
        element.on_contextrestored(_ => start_afresh())
        pointer.watch_for_missed_release()
      }
      on.keydown={keys.steer(event)}
      on.focus={keys.take_focus()}
      on.blur={keys.lose_focus()}
      on.pointerdown={pointer.press(event)}
      on.pointermove={pointer.follow(event)}
      on.pointerup={pointer.release(event)}
      on.pointerleave={pointer.leave(event)}
      on.pointercancel={pointer.interrupt(event)}
    ></canvas>
  </div>
}
