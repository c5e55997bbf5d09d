// The keyboard: painting with the arrows, and the page's shortcuts.
import browser
import widgets/shortcuts { Command }
import ./along
import ./weaving/cartoon { Spot, row_count, warp_count }
import ./hand
import ./pointer
import ./screen
import ./weaving/strokes { Tool }
import ./work

pub type Shortcut = tool(Tool) | undo | redo | drop_stroke | next_row | previous_row

const painting_commands: List<Command<Shortcut>> = [
  Command { id: :tool(:brush), label: "Brush", keys: "b" },
  Command { id: :tool(:line), label: "Line", keys: "l" },
  Command { id: :tool(:box), label: "Box", keys: "x" },
  Command { id: :tool(:oval), label: "Oval", keys: "o" },
  Command { id: :tool(:fill), label: "Fill", keys: "f" },
  Command { id: :undo, label: "Undo", keys: "mod+z" },
  Command { id: :redo, label: "Redo", keys: "mod+shift+z" },
  Command { id: :drop_stroke, label: "Drop a stroke", keys: "escape" },
]

const row_commands: List<Command<Shortcut>> = [
  Command { id: :next_row, label: "Next row", keys: "up" },
  Command { id: :previous_row, label: "Previous row", keys: "down" },
]

pub live commands = if screen.showing == :along { row_commands } else { painting_commands }

var listener = shortcuts.Listener()

pub fn run_shortcut(event: KeyEvent) {
  if screen.showing == :hanging { return }
  shortcut = @listener.press(event, @commands) else return
  match shortcut {
    :tool(tool) => hand.pick_tool(tool)
    :undo if hand.stroke is none => work.step_back()
    :undo | :drop_stroke => hand.cancel()
    :redo => work.step_forward()
    :next_row => along.move_by(1)
    :previous_row => along.move_by(-1)
  }
}

live here = hand.last_crossing else cartoon.middle

// Shows where Space would put the tool down. A click or a touch gives the loom the focus too, but
// not visibly.
pub fn take_focus() {
  if hand.stroke is none and document.query_selector("#stage:focus-visible") is not none {
    hand.move_to(@here.spot())
  }
}

pub fn lose_focus() {
  if pointer.is_down { return }
  hand.lift()
  hand.move_away()
}

// The arrows move the tool, and Space puts it down or lifts it.
pub fn steer(event: KeyEvent) {
  if pointer.is_down or screen.showing != :loom or event.ctrl or event.alt or event.meta { return }
  stride = if event.shift { 5 } else { 1 }
  match event.key {
    "ArrowLeft" => move(-stride, 0)
    "ArrowRight" => move(stride, 0)
    "ArrowUp" => move(0, stride)
    "ArrowDown" => move(0, -stride)
    " " if event.repeat => {}
    " " if hand.stroke is none => hand.press(@here.spot())
    " " => hand.lift()
    else => return
  }

  event.prevent_default()
}

fn move(across: Int, up: Int) {
  warp = (@here.warp + across).clamp(0, warp_count - 1)
  row = (@here.row + up).clamp(0, row_count - 1)
  hand.move_to(Spot { warp, row })
}
