import icons { Icon }
import widgets/dialog
import widgets/toasts
import widgets/tooltips
import ./along
import ./cutting
import ./double_click
import ./edits { Edits }
import ./finished { Finished }
import ./help { Help }
import ./keys
import ./loupe { Loupe }
import ./paint_box { ToolPicker, YarnPicker }
import ./printout { Printout }
import ./row_guide { RowGuide }
import ./screen
import ./slit_control { SlitControl }
import ./stage { Stage }
import ./start_from
import ./work

// Undo doesn't outlast a reload, so nobody's own painting is replaced unless they agree.
claim before work.replace_with(_) {
  start_from.is_own_work returned false or dialog.confirm returned true
}

// Only the weaver moves the place, or accepts a change to a woven row.
claim never uses along.move except [row_guide.RowPicker, keys.run_shortcut]
claim never uses along.answer except [row_guide.Notice]

view Page() {
  // The lights come up once the work is hanging.
  live is_lit = screen.showing == :hanging and cutting.cut == 1.0

  <main
    class="studio"
    class.light={@is_lit}
    class.dark={not @is_lit}
    class.along={screen.showing == :along}
    on.mount={double_click.watch()}
    on.keydown={keys.run_shortcut(event)}
  >
    <header><h1>"Woven from the Back"</h1><Help/></header>
    <Stage/>
    <div class="panel">
      if work.is_unreadable {
        <p class="alert warning" role="alert">"Your saved painting couldn't be read."</p>
      }
      match screen.showing {
        :loom => <Workbench/>
        :hanging => <Finished/>
        :along => <RowGuide/>
      }
      <MainSteps/>
    </div>
    if screen.showing == :along { <Printout/> }
    <dialog.ConfirmDialog/>
    <toasts.ToastList/>
    <tooltips.Tooltips/>
  </main>
}

view Workbench() {
  <p class="muted introduction">
    "Paint on the loom, and your strokes turn to yarn. You won't see the front until you cut it down."
  </p>
  <YarnPicker/>
  <ToolPicker/>
  <Edits/>
  <Loupe/>
  <SlitControl/>
}

view MainSteps() {
  fn change_screen(change: fn()) {
    change()
    Window.scroll_into_view("stage")
  }

  fn take_step() {
    if screen.showing == :loom { cutting.cut_down() } else { screen.show(:loom) }
  }

  <div class="main-steps">
    if screen.showing == :along {
      <button on.click={Window.print()}>"Print the pattern"</button>
    } else {
      <button on.click={change_screen(() => along.open())}>"Weave along"</button>
    }
    <button
      class="main-step"
      class.primary={screen.showing != :along}
      on.click={change_screen(() => take_step())}
    >
      if screen.showing == :loom {
        <Icon name={icons.scissors}/>"Cut it down"
      } else {
        "Back to the loom"
      }
    </button>
  </div>
}
