// The work that's on the loom.
import ./patterns { Pattern }
import ./seams { SlitLimit }
import ./tapestry

pub var painted = Pattern.lighthouse.painted()
pub var limit: SlitLimit = 4

pub live woven = tapestry.weave(@painted, @limit)
