// The buttons that change the whole painting.
import icons { Icon }
import widgets/menus
import ./weaving/patterns { Pattern }
import ./work

pub view Edits() {
  <div class="edits">
    <button
      class="ghost icon"
      data-every-click-counts=""
      aria-label="Undo"
      data-tip="Undo"
      disabled={not work.can_undo}
      on.click={work.step_back()}
    >
      <Icon name={icons.undo_2}/>
    </button>
    <button
      class="ghost icon"
      data-every-click-counts=""
      aria-label="Redo"
      data-tip="Redo"
      disabled={not work.can_redo}
      on.click={work.step_forward()}
    >
      <Icon name={icons.redo_2}/>
    </button>
    <button
      class="ghost"
      data-tip="Reverse the painting, so that words read from the front"
      on.click={work.mirror()}
    >
      <Icon name={icons.arrow_left_right}/>"Mirror"
    </button>
    <menus.Menu class="ghost end">
      view label() { "Start from" <Icon name={icons.chevron_down}/> }
      for pattern in Pattern.all {
        <menus.MenuItem on.click={work.start_from(pattern)}>{pattern.label}</menus.MenuItem>
      }
    </menus.Menu>
  </div>
}
