// How many hooks each yarn is part of, and the proof that this agrees with the list of hooks.
import ./bobbins { Bobbin, yarns_at }
import ./passes { Pass, follows }
import ./tapestry { Hook, Tapestry, colors_meet }

pub fn hooks_on(woven: Tapestry, bobbin: Bobbin) -> Int {
  bobbin.passes.sum(pass => hooked_ends(woven, pass))
}

fn hooked_ends(woven: Tapestry, pass: Pass) -> Int {
  Int(woven.is_hooked(pass.left - 1, pass.row)) + Int(woven.is_hooked(pass.right, pass.row))
}

spec fn is_beside(hook: Hook, pass: Pass) -> Bool {
  pass.covers(hook.gap, hook.row) or pass.covers(hook.gap + 1, hook.row)
}

spec fn joins(hook: Hook, bobbin: Bobbin) -> Bool {
  bobbin.passes.count(pass => is_beside(hook, pass)) > 0
}

// Every hook joins two bobbins, and is counted for just those.
pub proof fn counts_each_hook_twice(woven: Tapestry) {
  claim every hook in woven.hooks() { woven.bobbins.count(bobbin => joins(hook, bobbin)) == 2 } by {
    joins_two(woven, hook)
  }

  claim every bobbin in woven.bobbins {
    hooks_on(woven, bobbin) == woven.hooks().count(hook => joins(hook, bobbin))
  } by {
    counts_own_hooks(woven, bobbin)
  }
}

// The colors at a hook differ, so no yarn is hooked to itself.
proof fn is_on_one_side(woven: Tapestry, hook: Hook, bobbin: Bobbin) {
  require colors_meet(woven.painted, hook.gap, hook.row), woven.bobbins.has(bobbin)

  spec on_left = bobbin.passes.count(pass => pass.covers(hook.gap, hook.row))
  spec on_right = bobbin.passes.count(pass => pass.covers(hook.gap + 1, hook.row))
  claim Int(joins(hook, bobbin)) == on_left + on_right
  claim Int(joins(hook, bobbin)) == bobbin.passes.sum(pass => Int(is_beside(hook, pass)))

  prove yarns_at(woven.bobbins, hook.gap, hook.row) == 1
  prove yarns_at(woven.bobbins, hook.gap + 1, hook.row) == 1
  prove on_left <= 1 and on_right <= 1
  prove on_left == 0 or bobbin.dye == woven.painted.at(hook.gap, hook.row)
  prove on_right == 0 or bobbin.dye == woven.painted.at(hook.gap + 1, hook.row)
  prove bobbin.passes.count(pass => is_beside(hook, pass)) == on_left + on_right
}

proof fn joins_two(woven: Tapestry, hook: Hook) {
  require colors_meet(woven.painted, hook.gap, hook.row)
  claim woven.bobbins.count(bobbin => joins(hook, bobbin)) == 2

  prove every bobbin in woven.bobbins {
    Int(joins(hook, bobbin))
      == bobbin.passes.count(pass => pass.covers(hook.gap, hook.row))
        + bobbin.passes.count(pass => pass.covers(hook.gap + 1, hook.row))
  } by {
    is_on_one_side(woven, hook, bobbin)
  }

  prove woven.bobbins.count(bobbin => joins(hook, bobbin))
    == yarns_at(woven.bobbins, hook.gap, hook.row) + yarns_at(woven.bobbins, hook.gap + 1, hook.row)
}

proof fn hooks_are_at_ends(woven: Tapestry, pass: Pass) {
  require follows(pass, woven.painted)
  claim hooked_ends(woven, pass) == woven.hooks().sum(hook => Int(is_beside(hook, pass)))

  prove every hook in woven.hooks() {
    Int(is_beside(hook, pass))
      == Int(hook.gap == pass.left - 1 and hook.row == pass.row)
        + Int(hook.gap == pass.right and hook.row == pass.row)
  }

  prove woven.hooks().count(hook => hook.gap == pass.left - 1 and hook.row == pass.row)
    == Int(woven.is_hooked(pass.left - 1, pass.row))
  prove woven.hooks().count(hook => hook.gap == pass.right and hook.row == pass.row)
    == Int(woven.is_hooked(pass.right, pass.row))
}

// Counting pass by pass comes to the same as counting hook by hook.
proof fn counts_own_hooks(woven: Tapestry, bobbin: Bobbin) {
  require woven.bobbins.has(bobbin)
  claim hooks_on(woven, bobbin) == woven.hooks().count(hook => joins(hook, bobbin))

  prove every pass in bobbin.passes {
    hooked_ends(woven, pass) == woven.hooks().sum(hook => Int(is_beside(hook, pass)))
  } by {
    hooks_are_at_ends(woven, pass)
  }

  prove every hook in woven.hooks() {
    Int(joins(hook, bobbin)) == bobbin.passes.sum(pass => Int(is_beside(hook, pass)))
  } by {
    is_on_one_side(woven, hook, bobbin)
  }

  sum_by_rows_or_columns(
    bobbin.passes,
    woven.hooks(),
    (pass, hook) => Int(is_beside(hook, pass)),
    pass => hooked_ends(woven, pass),
    hook => Int(joins(hook, bobbin)),
  )
}
