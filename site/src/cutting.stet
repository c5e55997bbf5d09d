// The hanging work: how far it has been cut down and turned, and which yarn is picked. These only
// count while its screen is showing, and `cut_down` starts them afresh.
import ./motion
import ./screen
import ./weaving/sides { Side }
import ./weaving/tally { Pick }
import ./work

const cutting_seconds = 2.2
const turning_seconds = 1.2

pub var side = Side.front
pub var picked: Pick? = none

// Each of these runs from 0 to 1, as the work is cut down and as it turns to show its front.
pub var cut = 0.0
pub var turn = 0.0

live final_turn = if @side == :front { 1.0 } else { 0.0 }
pub live is_moving = screen.showing == :hanging and (@cut < 1.0 or @turn != @final_turn)

pub fn cut_down() {
  (@side, @picked, @cut, @turn) = (:front, none, 0.0, 0.0)
  screen.show(:hanging)
}

pub fn pick(line: Pick?) { @picked = line }

pub fn turn_over() { @side = @side.other() }

// Another tab can change the painting, and the picked yarn may not be in the new one.
task forget_pick {
  restart on work.painted

  @picked = none
}

task move {
  run while @is_moving

  if motion.is_reduced() {
    (@cut, @turn) = (1.0, @final_turn)
  } else {
    await motion.animate(seconds => advance(seconds))
  }
}

fn advance(seconds: F64) {
  if @cut < 1.0 {
    @cut = min(@cut + seconds / cutting_seconds, 1.0)
  } else {
    most = seconds / turning_seconds
    @turn = @final_turn.clamp(@turn - most, @turn + most)
  }
}
