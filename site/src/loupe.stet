// A magnifier for the crossing that was last pointed at, with a sentence about its yarn.
import browser
import ./weaving/bobbins
import ./weaving/cartoon { Crossing }
import ./drawing/close_up
import ./drawing/layers { Pen, sharpness }
import ./drawing/routes
import ./hand
import ./weaving/passes { runs_right }
import ./weaving/sides
import ./weaving/tapestry { Tapestry }
import ./work

pub view Loupe() {
  var pen: Pen? = none
  live face = sides.face(work.woven, :back)
  live wraps = bobbins.wraps(work.woven.bobbins)
  live strands = routes.loose_strands(work.woven, close_up.tail_drop)

  // Until there's something to follow, a hook is the most interesting thing to look at.
  live middle = hand.last_crossing else a_hook(work.woven) else cartoon.middle

  fn draw() {
    if @pen is some(pen) { close_up.draw(pen, @face, @wraps, @strands, @middle) }
  }

  task redraw {
    restart on @pen is none, @face, @wraps, @strands, @middle

    draw()
  }

  <figure>
    <canvas
      id="loupe"
      width={close_up.width * sharpness}
      height={close_up.height * sharpness}
      role="img"
      aria-label="A close-up of the weave"
      on.mount={
        @pen = element.get_context("2d")
        element.on_contextrestored(_ => draw())
      }
    ></canvas>
    <figcaption class="muted" id="crossing">{describe(work.woven, @middle)}</figcaption>
  </figure>
}

fn a_hook(woven: Tapestry) -> Crossing? {
  hooks = woven.hooks()
  hook = try hooks.get(hooks.size / 2)
  Crossing { warp: hook.gap, row: hook.row }
}

fn describe(woven: Tapestry, crossing: Crossing) -> Text {
  Crossing { warp, row } = crossing
  index = woven.bobbin_at(crossing)
  way = if runs_right(row) { "right" } else { "left" }
  level = if sides.is_over(warp, row, :back) { "over" } else { "under" }
  path = if woven.bobbins[index].is_wrapped() { "wraps" } else { "goes {way} {level}" }
  hook = if woven.is_hooked(warp - 1, row) or woven.is_hooked(warp, row) {
    ", with a hook"
  } else {
    ""
  }

  "Row {row + 1}: bobbin {index + 1} {path} warp {warp + 1}{hook}."
}
