// What the weaver is holding, where it's pointing, and the stroke that's under way.
import ./cartoon { Spot }
import ./dyes { Dye }
import ./strokes { Stroke, Tool, Width }
import ./work

pub var dye = Dye.madder
pub var tool = Tool.brush
pub var width = Width.medium
pub var stroke: Stroke? = none

pub fn pick_dye(chosen: Dye) { @dye = chosen }

pub fn pick_tool(chosen: Tool) { @tool = chosen }

pub fn pick_width(chosen: Width) { @width = chosen }

pub fn press(spot: Spot) { @stroke = Stroke(@tool, @width, @dye, spot, work.painted) }

pub fn move_to(spot: Spot) {
  if edit @stroke is some(stroke) { stroke.move_to(spot, work.painted) }
}

pub fn lift() {
  if @stroke.take() is some(finished) { work.add_stroke(finished) }
}

pub fn cancel() { @stroke = none }
