import icons { Icon }
import widgets/tooltips
import ./paint_box { ToolPicker, YarnPicker }
import ./stage { Stage }
import ./work

view Page() {
  <main class="studio dark">
    <header>
      <h1>"Woven from the Back"</h1>
      <p class="muted">
        "Paint on the loom, and your strokes turn to yarn. You won't see the front until you cut it down."
      </p>
    </header>
    <Stage/>
    <div class="panel">
      <YarnPicker/>
      <ToolPicker/>
      <div class="edits">
        <button
          class="ghost icon"
          aria-label="Undo"
          data-tip="Undo"
          disabled={not work.can_undo}
          on.click={work.step_back()}
        >
          <Icon name={icons.undo_2}/>
        </button>
        <button
          class="ghost icon"
          aria-label="Redo"
          data-tip="Redo"
          disabled={not work.can_redo}
          on.click={work.step_forward()}
        >
          <Icon name={icons.redo_2}/>
        </button>
      </div>
    </div>
    <tooltips.Tooltips/>
  </main>
}
