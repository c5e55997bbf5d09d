import icons { Icon }
import widgets/tooltips
import ./cutting
import ./edits { Edits }
import ./finished { Finished }
import ./loupe { Loupe }
import ./paint_box { ToolPicker, YarnPicker }
import ./slit_control { SlitControl }
import ./stage { Stage }
import ./work

view Page() {
  <main class="studio dark">
    <header>
      <h1>"Woven from the Back"</h1>
      <p class="muted">
        "Paint on the loom, and your strokes turn to yarn. You won't see the front until you cut it down."
      </p>
    </header>
    <Stage/>
    <div class="panel">
      if cutting.is_down { <Finished/> } else { <Workbench/> }
    </div>
    <tooltips.Tooltips/>
  </main>
}

view Workbench() {
  <YarnPicker/>
  <ToolPicker/>
  <Edits/>
  <Loupe/>
  <SlitControl/>
  <button id="cut" class="primary main-step" on.click={cutting.cut_down()}>
    <Icon name={icons.scissors}/>"Cut it down"
  </button>
}
