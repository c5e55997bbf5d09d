// One row's directions, and the controls that move the weaver's place.
import ./along
import ./weaving/cartoon { Row, row_count, top_row }
import ./weaving/directions { Step }
import ./spool { Spool }
import ./weaving/wording
import ./work

pub view RowGuide() {
  <RowPicker/>
  if along.changed_row is some(row) { <Notice changed={row}/> }
  <h2 id="row-heading" tabindex="-1" autofocus aria-live="polite">
    {wording.heading(along.place)}
  </h2>

  // The key scrolls each row's list back to its first step.
  <ol class="steps" key={along.place} aria-labelledby="row-heading">
    for index, step in along.steps key index {
      <li><StepButton step={step}/></li>
    }
  </ol>
}

view StepButton(step: Step) {
  live is_picked = along.picked == step

  <button
    class="plain step"
    aria-pressed={@is_picked}
    on.click={along.pick(if @is_picked { none } else { step })}
  >
    <Spool dye={step.pass.dye}/>
    {wording.sentences(work.woven, step)}
  </button>
}

view RowPicker() {
  live is_held = along.changed_row is not none

  fn enter(typed: Str) {
    number = typed.trim().parse_digits(10) else return
    if 1 <= number <= row_count { along.move_to(number - 1) }
  }

  <div class="row-picker">
    <button
      data-every-click-counts=""
      disabled={@is_held or along.place == 0}
      on.click={along.move_by(-1)}
    >
      "Previous row"
    </button>
    <label for="row">"Row"</label>
    <input
      id="row"
      inputmode="numeric"
      autocomplete="off"
      disabled={@is_held}
      value="{along.place + 1}"
      on.change={enter(value)}
      // The browser's own Undo would put an old number back, and so move the place.
      on.beforeinput={if event.input_type.starts_with("history") { event.prevent_default() }}
      on.keydown.up.prevent={along.move_by(1)}
      on.keydown.down.prevent={along.move_by(-1)}
    />
    <button
      class="primary"
      data-every-click-counts=""
      disabled={@is_held or along.place == top_row}
      on.click={along.move_by(1)}
    >
      "Next row"
    </button>
  </div>
}

view Notice(changed: Row) {
  <div class="changed">
    <p role="alert">"Row {changed + 1} has changed since you wove it."</p>
    <button on.click={along.answer(changed)}>"Go to row {changed + 1}"</button>
    <button on.click={along.answer(along.place)}>"Carry on"</button>
  </div>
}
