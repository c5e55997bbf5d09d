import widgets/tooltips
import ./edits { Edits }
import ./loupe { Loupe }
import ./paint_box { ToolPicker, YarnPicker }
import ./slit_control { SlitControl }
import ./stage { Stage }
import ./work

view Page() {
  <main class="studio dark">
    <header>
      <h1>"Woven from the Back"</h1>
      <p class="muted">
        "Paint on the loom, and your strokes turn to yarn. You won't see the front until you cut it down."
      </p>
    </header>
    <Stage/>
    <div class="panel">
      <YarnPicker/>
      <ToolPicker/>
      <Edits/>
      <Loupe/>
      <SlitControl/>
    </div>
    <tooltips.Tooltips/>
  </main>
}
