// The bobbin that's seen to weave new paint, from the bottom up.
import ./weaving/backlog { Backlog }
import ./weaving/cartoon { Crossing }
import ./motion

pub var unwoven = Backlog()

pub fn send_to(crossings: [Crossing]) {
  if not motion.is_reduced() { @unwoven.add(crossings) }
}

pub fn finish() { @unwoven = Backlog() }

task weave_at_opening { send_to(cartoon.all_crossings()) }

task run_bobbin {
  run while not @unwoven.waiting.is_empty()

  await motion.animate(seconds => @unwoven.advance(seconds))
}
