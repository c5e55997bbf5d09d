// A stroke is one use of a tool, from when it's put down until it's lifted.
import ./cartoon { Cartoon, Crossing, Spot }
import ./dyes { Dye }
import ./shapes

pub table Tool | label: Str | has_width: Bool {
  brush        | "Brush"    | true
  line         | "Line"     | true
  box          | "Box"      | false
  oval         | "Oval"     | false
  fill         | "Fill"     | false
}

// A radius is in millimeters. The finest covers one crossing, and still leaves no gaps in a line.
pub table Width | label: Str | radius: F64 {
  fine          | "Fine"     | 3.1
  medium        | "Medium"   | 10.5
  broad         | "Broad"    | 21.0
}

pub type Stroke {
  tool: Tool,
  width: Width,
  start: Spot,
  latest: Spot,
  pub readonly dye: Dye,
  pub readonly covered: List<Crossing> = [],
}

pub fn Stroke.new(tool: Tool, width: Width, dye: Dye, start: Spot, painted: Cartoon) -> Stroke {
  var stroke = Stroke { tool, width, dye, start, latest: start }
  stroke.move_to(start, painted)
  stroke
}

pub fn Stroke.move_to(edit self, next: Spot, painted: Cartoon) {
  @covered = match @tool {
    :brush => cartoon.union(@covered, shapes.line(@latest, next, @width.radius))
    :line => shapes.line(@start, next, @width.radius)
    :box => shapes.rectangle(@start, next)
    :oval => shapes.oval(@start, next)
    :fill => if @start.crossing() is some(start) { shapes.area(painted, start) } else { [] }
  }

  @latest = next
}
