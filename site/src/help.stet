// What the weaving words mean, and what the keys do.
import icons { Icon }
import widgets/dialog
import widgets/shortcuts
import ./keys

pub view Help() {
  var is_open = false

  <button
    class="ghost icon"
    aria-label="How it works"
    data-tip="How it works"
    on.click={@is_open = true}
  >
    <Icon name={icons.circle_question_mark}/>
  </button>
  if @is_open {
    <dialog.Dialog aria-labelledby="help-title" on.close={@is_open = false}>
      <h2 id="help-title" tabindex="-1" autofocus>"How a tapestry is woven"</h2>
      <div class="stack"><Explanation/></div>
      <shortcuts.Sheet commands={keys.commands}/>
      <footer><button class="primary" on.click={@is_open = false}>"Close"</button></footer>
    </dialog.Dialog>
  }
}

view Explanation() {
  <p>
    "The upright threads are the " <strong>"warp"</strong> ". Each patch of color is woven from a "
    <strong>"bobbin"</strong>
    ", whose yarn goes over and under them, and turns around at the patch's edge. "
    "Weavers work from the back, so that the loose ends stay out of the picture."
  </p>
  <p>
    "Where two colors turn at the same place, row after row, they leave a " <strong>"slit"</strong>
    ". If one would run past your limit, the two yarns " <strong>"hook"</strong>
    " around each other. Turn on Mark to see slits as blue lines, and hooks as rings."
  </p>
  <p>
    "To paint with the keyboard, Tab to the loom and use the arrows, with Shift for longer steps. "
    "Space puts the tool down, and lifts it again."
  </p>
}
