// The directions, in sentences. People count bobbins, warps and rows from 1.
import ./cartoon { Row }
import ./directions { Step }
import ./passes { runs_right }
import ./tally
import ./tapestry { Tapestry }

pub fn heading(row: Row) -> Text {
  "Row {row + 1}, going {if runs_right(row) { "right" } else { "left" }}"
}

pub fn sentences(woven: Tapestry, step: Step) -> Text {
  var text = "Bobbin {step.bobbin + 1}, {step.pass.dye.label}."
  match step.arrival {
    :started => {
      length = tally.centimeters(woven, woven.bobbins[step.bobbin])
      text.add(" Start with {tally.in_meters(length)}.")
    }
    :carried(from) => text.add(" Carry it from warp {from + 1}.")
    :turned => {}
  }

  if step.hooked_to is some(other) { text.add(" Hook it around bobbin {other + 1}.") }
  text.add(" {crossings(step)}")
  if step.is_last { text.add(" It ends here.") }
  text
}

fn crossings(step: Step) -> Text {
  (first, last) = (step.pass.first_warp() + 1, step.pass.last_warp() + 1)
  if step.lie == :wrap { return "Wrap warp {first}." }
  if first == last { return "Go {step.lie.name} warp {first}." }
  "Weave warps {first} to {last}, starting {step.lie.name}."
}
