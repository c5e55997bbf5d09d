// A gap is written from the bottom up, with a | for each row in which its colors differ. In the
// answer, an x is a hook.
fn joined(gap: Str, limit: SlitLimit) -> Text {
  var text = ""
  for it in join(gap.bytes.map(mark => mark == '|'), limit) {
    text.add(match it {
      :woven => "-"
      :open => "|"
      :hooked => "x"
    })
  }

  text
}

test "a seam that's no longer than the limit is left alone" {
  expect joined("", 4) == ""
  expect joined("||||", 4) == "||||"
  expect joined("|||-||||--|", 4) == "|||-||||--|"
}

test "a seam that's one row too long is hooked in the middle" {
  expect joined("|||||", 4) == "||x||"
  expect joined("-|||||-||-", 4) == "-||x||-||-"
}

test "a long seam's hooks are evenly spaced and centered" {
  expect joined("|||||||||", 4) == "||||x||||"
  expect joined("||||||||||", 4) == "||x||||x||"
  expect joined("|||||||", 1) == "|x|x|x|"
}

test "a limit of zero hooks every meeting of two colors" { expect joined("|-|||", 0) == "x-xxx" }

test "no seam has more hooks than it needs" {
  (length, limit) = (each(0..=72), each(0..=24))
  expect hook_seam(length, limit).count(it => it == :hooked) == length / (limit + 1)
}
