// A gap is written from the bottom up, with a | for each row in which its colors differ. In the
// answer, an x is a hook. It starts well clear of the hems, unless a row is given, counting from 1.
fn joined(gap: Str, limit: SlitLimit, from_row: Int = 21) -> Text {
  var text = ""
  differs = List.filled(from_row - 1, false) + gap.bytes.map(mark => mark == '|')
  for it in join(differs, limit)[from_row - 1..] {
    text.add(match it {
      :woven => "-"
      :open => "|"
      :hooked => "x"
    })
  }

  text
}

test "a seam that's no longer than the limit is left alone" {
  expect joined("", 4) == ""
  expect joined("||||", 4) == "||||"
  expect joined("|||-||||--|", 4) == "|||-||||--|"
}

test "a seam that's one row too long is hooked in the middle" {
  expect joined("|||||", 4) == "||x||"
  expect joined("-|||||-||-", 4) == "-||x||-||-"
}

test "a long seam's hooks are evenly spaced and centered" {
  expect joined("|||||||||", 4) == "||||x||||"
  expect joined("||||||||||", 4) == "||x||||x||"
  expect joined("|||||||", 1) == "|x|x|x|"
}

test "a limit of zero hooks every meeting of two colors" { expect joined("|-|||", 0) == "x-xxx" }

test "no seam has more hooks than it needs" {
  (length, limit) = (each(0..=72), each(0..=24))
  expect hook_seam(0, length, limit).count(it => it == :hooked) == length / (limit + 1)
}

test "hooks slide out of a hem together, by the fewest rows" {
  expect joined("||||||||||", 4, from_row: 1) == "|||x||||x|"
  expect joined("||||||||||", 4, from_row: 63) == "|x||||x|||"
  expect joined("||||||||", 3, from_row: 1) == "|||x|||x"
  expect joined("||||||||", 3, from_row: 2) == "||x|||x|"
  expect joined("||||||||", 3, from_row: 65) == "x|||x|||"
}

test "hooks stay in a hem if sliding would open a slit that's longer than the limit" {
  expect joined("|||||", 2, from_row: 1) == "||x||"
  expect joined("|||||", 2, from_row: 68) == "||x||"
  expect joined("|||", 1, from_row: 2) == "|x|"
}

test "hooks stay in a hem if their seam has no room for the slide" {
  expect joined("|||||", 0, from_row: 1) == "xxxxx"
  expect joined("|||", 2, from_row: 1) == "|x|"
  expect joined("|".repeat(72), 3, from_row: 1) == "|x||".repeat(18)
  expect joined("|".repeat(72), 5, from_row: 1) == "||x|||".repeat(12)
}
