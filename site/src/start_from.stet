// The menu of pictures to start from, which asks before it replaces someone's own painting.
import icons { Icon }
import widgets/dialog
import widgets/menus
import ./weaving/patterns { Pattern }
import ./work

pub view StartFrom() {
  <menus.Menu class="ghost end">
    view label() { "Start from" <Icon name={icons.chevron_down}/> }
    for pattern in Pattern.all {
      <menus.MenuItem on.click={choose(pattern)}>{pattern.label}</menus.MenuItem>
    }
  </menus.Menu>
}

action choose(pattern: Pattern) {
  skip if running

  if is_own_work() {
    is_agreed = await dialog.confirm(
      "Start from {pattern.label}?",
      detail: "This replaces your painting. Undo can bring it back, but not after a reload.",
      accept: "Replace it",
      decline: "Keep mine",
      is_destructive: true,
    )
    if not is_agreed { return }
  }

  work.replace_with(pattern.painted())
}

fn is_own_work() -> Bool {
  work.catch_up()
  Pattern.all.all(pattern => pattern.painted() != work.painted)
}
