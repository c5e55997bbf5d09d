// Which screen is showing: the loom to paint on, the hanging work, or Weave along.
import ./hand
import ./moving_bobbin

pub type Screen = loom | hanging | along

pub var showing = Screen.loom

// Only the loom can show wet paint, so that's all woven in on the way to another screen.
pub fn show(next: Screen) {
  if next != :loom {
    hand.lift()
    moving_bobbin.finish()
  }

  @showing = next
}
