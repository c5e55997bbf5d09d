// The canvas that shows the loom.
import browser
import ./drawing/layers { Pen, sharpness }
import ./drawing/layout { stage_height, stage_width }
import ./drawing/scene { Scenery }
import ./work

pub view Stage() {
  var scenery = Scenery()
  var pen: Pen? = none

  task draw {
    restart on work.woven, @pen is none

    @scenery.weave_back(work.woven)
    if @pen is some(pen) { @scenery.draw_on_loom(pen) }
  }

  <div class="stage">
    <canvas
      id="stage"
      width={stage_width * sharpness}
      height={stage_height * sharpness}
      role="img"
      aria-label="The back of the tapestry, on the loom"
      on.mount={@pen = element.get_context("2d")}
    ></canvas>
  </div>
}
