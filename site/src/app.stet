import icons { Icon }
import widgets/dialog
import widgets/toasts
import widgets/tooltips
import ./cutting
import ./edits { Edits }
import ./finished { Finished }
import ./help { Help }
import ./keys
import ./loupe { Loupe }
import ./paint_box { ToolPicker, YarnPicker }
import ./slit_control { SlitControl }
import ./stage { Stage }
import ./work

// Undo doesn't outlast a reload, so nobody's own painting is replaced unless they agree.
claim before work.replace_with(_) {
  work.is_own_work returned false or dialog.confirm returned true
}

view Page() {
  // The lights come up once the work is hanging.
  live is_lit = cutting.cut == 1.0

  <main
    class="studio"
    class.light={@is_lit}
    class.dark={not @is_lit}
    on.keydown={keys.run_shortcut(event)}
  >
    <header><h1>"Woven from the Back"</h1><Help/></header>
    <Stage/>
    <div class="panel">
      if cutting.is_down { <Finished/> } else { <Workbench/> }
      <div class="main-steps"><MainStep/></div>
    </div>
    <dialog.ConfirmDialog/>
    <toasts.ToastList/>
    <tooltips.Tooltips/>
  </main>
}

view Workbench() {
  <p class="muted introduction">
    "Paint on the loom, and your strokes turn to yarn. You won't see the front until you cut it down."
  </p>
  <YarnPicker/>
  <ToolPicker/>
  <Edits/>
  <Loupe/>
  <SlitControl/>
}

view MainStep() {
  fn take_step(event: PointerEvent) {
    // The second half of a double click would undo the first.
    if event.click_count == 2 { return }
    if cutting.is_down { cutting.return_to_loom() } else { cutting.cut_down() }
    Window.scroll_into_view("stage")
  }

  <button class="primary main-step" on.click={take_step(event)}>
    if cutting.is_down { "Back to the loom" } else { <Icon name={icons.scissors}/>"Cut it down" }
  </button>
}
