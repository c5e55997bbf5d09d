// A stroke is one use of a tool, from when it's put down until it's lifted.
import ./cartoon { Cartoon, Crossing, Spot }
import ./dyes { Dye }
import ./shapes

pub table Tool | label: Str | has_width: Bool {
  brush        | "Brush"    | true
  line         | "Line"     | true
  box          | "Box"      | false
  oval         | "Oval"     | false
  fill         | "Fill"     | false
}

// A radius is in millimeters. The finest covers one crossing, and still leaves no gaps in a line.
pub table Width | label: Str | radius: F64 {
  fine          | "Fine"     | 3.1
  medium        | "Medium"   | 10.5
  broad         | "Broad"    | 21.0
}

// A stroke keeps nothing from the painting, which Redo or another tab may change before it ends.
pub type Stroke {
  tool: Tool,
  width: Width,
  start: Spot,
  latest: Spot,
  brushed: List<Crossing> = [],
  pub readonly dye: Dye,
}

pub fn Stroke.new(tool: Tool, width: Width, dye: Dye, start: Spot) -> Stroke {
  var stroke = Stroke { tool, width, dye, start, latest: start }
  stroke.move_to(start)
  stroke
}

pub fn Stroke.move_to(edit self, next: Spot) {
  if @tool == :brush {
    @brushed = cartoon.union(@brushed, shapes.line(@latest, next, @width.radius))
  }

  @latest = next
}

pub fn Stroke.covered(self, painted: Cartoon) -> List<Crossing> {
  match @tool {
    :brush => @brushed
    :line => shapes.line(@start, @latest, @width.radius)
    :box => shapes.rectangle(@start, @latest)
    :oval => shapes.oval(@start, @latest)
    :fill => if @start.crossing() is some(start) { shapes.area(painted, start) } else { [] }
  }
}
