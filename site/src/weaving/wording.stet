// The directions, in sentences. People count bobbins, warps and rows from 1.
import ./cartoon { Row }
import ./directions { Step }
import ./passes { runs_right }
import ./tally
import ./tapestry { Tapestry }

// A line never breaks at this space, so it keeps a figure together.
const tie = "\u{a0}"

pub fn heading(row: Row) -> Text {
  "Row {row + 1}, going {if runs_right(row) { "right" } else { "left" }}"
}

pub fn sentences(woven: Tapestry, step: Step) -> Text {
  var text = "Bobbin{tie}{step.bobbin + 1}, {step.pass.dye.label}."
  match step.arrival {
    :started => {
      length = tally.centimeters(woven, woven.bobbins[step.bobbin])
      text.add(" Start with {tally.in_meters(length).replace(" ", tie)}.")
    }
    :carried(from) => text.add(" Carry it from warp{tie}{from + 1}.")
    :turned => {}
  }

  if step.hooked_to is some(other) { text.add(" Hook it around bobbin{tie}{other + 1}.") }
  text.add(" {crossings(step)}")
  if step.is_last { text.add(" It ends here.") }
  text
}

fn crossings(step: Step) -> Text {
  (first, last) = (step.pass.first_warp() + 1, step.pass.last_warp() + 1)
  if step.lie == :wrap { return "Wrap warp{tie}{first}." }
  if first == last { return "Go {step.lie.name} warp{tie}{first}." }
  "Weave warps{tie}{first} to {last}, starting {step.lie.name}."
}
