// The buttons that change the whole painting.
import icons { Icon }
import ./start_from { StartFrom }
import ./work

pub view Edits() {
  <div class="edits">
    <button
      class="ghost icon"
      data-every-click-counts=""
      aria-label="Undo"
      data-tip="Undo"
      disabled={not work.can_undo}
      on.click={work.step_back()}
    >
      <Icon name={icons.undo_2}/>
    </button>
    <button
      class="ghost icon"
      data-every-click-counts=""
      aria-label="Redo"
      data-tip="Redo"
      disabled={not work.can_redo}
      on.click={work.step_forward()}
    >
      <Icon name={icons.redo_2}/>
    </button>
    <button
      class="ghost"
      data-tip="Reverse the painting, so that words read from the front"
      on.click={work.mirror()}
    >
      <Icon name={icons.arrow_left_right}/>"Mirror"
    </button>
    <StartFrom/>
  </div>
}
