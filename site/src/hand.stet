// What the weaver is holding, where it's pointing, and the stroke that's under way.
import ./weaving/cartoon { Crossing, Spot }
import ./weaving/dyes { Dye }
import ./weaving/strokes { Stroke, Tool, Width }
import ./work

pub var dye = Dye.madder
pub var tool = Tool.brush
pub var width = Width.medium
pub var stroke: Stroke? = none
pub var last_crossing: Crossing? = none
var is_over_cloth = false

// Where to draw the outline of the tool.
pub live cursor = if @is_over_cloth { @last_crossing } else { none }
pub live reach = if @tool.has_width { @width.radius } else { Width.fine.radius }

pub fn pick_dye(chosen: Dye) { @dye = chosen }

pub fn pick_tool(chosen: Tool) { @tool = chosen }

pub fn pick_width(chosen: Width) { @width = chosen }

pub fn press(spot: Spot) {
  // The keyboard may still have a tool down, and its stroke shouldn't be lost.
  lift()
  point_at(spot)
  @stroke = Stroke(@tool, @width, @dye, spot)
}

pub fn move_to(spot: Spot) {
  point_at(spot)
  if edit @stroke is some(stroke) { stroke.move_to(spot) }
}

fn point_at(spot: Spot) {
  @is_over_cloth = spot.crossing() is not none
  if @is_over_cloth { @last_crossing = spot.crossing() }
}

pub fn move_away() { @is_over_cloth = false }

pub fn lift() {
  if @stroke.take() is some(finished) { work.add_stroke(finished) }
}

pub fn cancel() { @stroke = none }

// The tool may still be down when the page goes. A hidden tab can be discarded with no warning.
task lift_on_leaving {
  loop {
    await Window.wait_for(["pagehide", "visibilitychange"])
    lift()
  }
}
