import ./bobbins
import ./cartoon { Cartoon }
import ./dyes { Dye }
import ./passes { Pass }
import ./patterns { Pattern }
import ./seams { SlitLimit }
import ./sides
import ./sketches { ragged, red_at, red_box, slant, speckled }
import ./tapestry { Hook, weave }

// Each row's heading, and then its steps, with every space made plain.
fn written(woven: Tapestry) -> List<List<Text>> {
  rows = directions.for_weaving(woven)
  List.filled_by(
    72,
    row => [heading(row)] + rows[row].map(step => sentences(woven, step).replace(tie, " ")),
  )
}

fn row_of(painted: Cartoon, number: Int) -> List<Text> { written(weave(painted, 4))[number - 1] }

test "a box starts two bobbins, and each hook is made by the second yarn to reach it" {
  expect row_of(red_box(), 21) == [
    "Row 21, going right",
    "Bobbin 1, Undyed. Weave warps 1 to 10, starting over.",
    "Bobbin 2, Madder red. Start with 0.51 m. Weave warps 11 to 15, starting over.",
    "Bobbin 3, Undyed. Start with 3.58 m. Weave warps 16 to 64, starting under.",
  ]
  expect row_of(red_box(), 28) == [
    "Row 28, going left",
    "Bobbin 3, Undyed. Weave warps 64 to 16, starting over.",
    "Bobbin 2, Madder red. Hook it around bobbin 3. Weave warps 15 to 11, starting under.",
    "Bobbin 1, Undyed. Hook it around bobbin 2. Weave warps 10 to 1, starting over.",
  ]
}

test "a slanting line is carried and wrapped, until one of its crossings goes under" {
  expect row_of(red_at(slant), 22) == [
    "Row 22, going left",
    "Bobbin 3, Undyed. Weave warps 64 to 13, starting over.",
    "Bobbin 2, Madder red. Carry it from warp 11. Wrap warp 12.",
    "Bobbin 1, Undyed. Carry it from warp 10. Weave warps 11 to 1, starting under.",
  ]
  longer = red_at(slant + [(13, 24)])
  expect row_of(longer, 22)[2] == "Bobbin 2, Madder red. Carry it from warp 11. Go over warp 12."
  expect row_of(longer, 24)[2] == "Bobbin 2, Madder red. Go under warp 13. It ends here."
}

test "just a length and its m, and a warp or a bobbin and its number, are tied together" (
  seed: u16,
  limit: SlitLimit,
) {
  woven = weave(ragged(seed), limit)
  for step in directions.for_weaving(woven).flat_map(steps => steps) {
    text = sentences(woven, step)
    var expected = text.replace("\u{a0}", " ").replace(" m.", "\u{a0}m.")
    for word in ["warp", "warps", "bobbin", "Bobbin"] {
      expected = expected.replace("{word} ", "{word}\u{a0}")
    }

    expect text == expected
  }
}

// The rest is a weaver who has only the words, and does just what they say.
data Yarn { length: Text, passes: List<Pass> = [], left_off: Int? = none, is_ended: Bool = false }

data Loom {
  yarns: List<Yarn> = [],
  hooks: List<Hook> = [],
  // What was done at each (warp, row), and by which bobbin.
  crossings: Map<(Int, Int), (Int, Text)> = Map(),
}

// Takes the next sentence if it begins with these words, and gives the rest of it.
fn read_on(edit unread: List<Text>, opening: Str) -> Text? {
  rest: Text = try (try unread.first()).strip_prefix(opening)
  _ = unread.remove(0)
  rest
}

fn index_of(number: Str) -> Int { (number.to_int() else panic("that's no number")) - 1 }

// Gives the first warp, the last, and what to do at the first.
fn read_crossings(edit unread: List<Text>) -> (Int, Int, Text) {
  for (opening, lie) in [("Wrap", "wrap"), ("Go over", "over"), ("Go under", "under")] {
    if read_on(edit unread, "{opening} warp ") is some(warp) {
      return (index_of(warp), index_of(warp), lie)
    }
  }

  rest = (read_on(edit unread, "Weave warps ") else panic("nothing is woven")).replace(",", "")
  [first, "to", last, "starting", lie] = rest.words().list() else panic("that makes no sense")
  expect first != last and (lie == "over" or lie == "under")
  (index_of(first), index_of(last), lie)
}

fn Loom.follow(edit self, step: Str, row: Int, way: Int) {
  var unread: List<Text> = "{step} ".split_text(". ").list().map(sentence => "{sentence}")
  named = read_on(edit unread, "Bobbin ") else panic("no bobbin is named")
  (number, label) = named.cut_text(", ")
  bobbin = index_of(number)
  dye = Dye.all.first_where(it => label == it.label) else panic("no such dye")
  if read_on(edit unread, "Start with ") is some(length) {
    expect bobbin == @yarns.size
    @yarns.push(Yarn { length })
  }

  carried_from = read_on(edit unread, "Carry it from warp ").map(it => index_of(it))
  hooked_to = read_on(edit unread, "Hook it around bobbin ").map(it => index_of(it))
  (first, last, lie) = read_crossings(edit unread)

  // Each step goes on from the one before it.
  neighbor = @crossings.get((first - way, row)).map(it => it.0)
  expect neighbor is not none or first == (if way == 1 { 0 } else { 63 })
  if hooked_to is not none {
    expect hooked_to == neighbor
    @hooks.push(Hook { gap: min(first, first - way), row })
  }

  for count in 0..=(last - first) * way {
    place = (first + count * way, row)
    expect not @crossings.has(place)
    other_lie = if lie == "over" { "under" } else { "over" }
    @crossings[place] = (bobbin, if count % 2 == 0 { lie } else { other_lie })
  }

  edit yarn = @yarns[bobbin]
  expect not yarn.is_ended
  expect carried_from == (if yarn.left_off == first { none } else { yarn.left_off })
  yarn.passes.push(Pass { dye, row, left: min(first, last), right: max(first, last) })
  yarn.left_off = last
  yarn.is_ended = read_on(edit unread, "It ends here") is not none
  expect unread == [""]
}

fn expect_words_to_make(woven: Tapestry) {
  var loom = Loom {}
  for row, lines in written(woven) {
    way = if lines[0] == "Row {row + 1}, going right" { 1 } else { -1 }
    for step in lines[1..] { loom.follow(step, row, way) }
  }

  expect loom.crossings.size == 64 * 72 and loom.yarns.all(yarn => yarn.is_ended)
  expect loom.yarns.map(yarn => yarn.passes) == woven.bobbins.map(bobbin => bobbin.passes)
  expect loom.yarns.map(yarn => yarn.length)
    == tally.by_bobbin(woven).map(line => tally.in_meters(line.centimeters))
  expect loom.hooks.sorted_by(hook => (hook.gap, hook.row)) == woven.hooks()

  wraps = Set.of(bobbins.wraps(woven.bobbins).map(wrap => (Int(wrap.left), Int(wrap.row))))
  var lies = loom.yarns.map(_ => Set<Text>())
  for (warp, row), (bobbin, lie) in loom.crossings {
    plain = if sides.is_over(warp, row, :back) { "over" } else { "under" }
    expect lie == (if wraps.has((warp, row)) { "wrap" } else { plain })
    lies[bobbin].add(lie)
  }

  // No yarn could be lifted off the cloth.
  expect lies.all(seen => seen.size == (if seen.has("wrap") { 1 } else { 2 }))
}

test "following the words makes exactly the page's tapestry" (seed: u16, limit: SlitLimit) {
  expect_words_to_make(weave(ragged(seed), limit))
}

test "following the words makes each pattern, and a painting that's all specks" {
  paintings = Pattern.all.map(pattern => pattern.painted()) + [speckled()]
  expect_words_to_make(weave(paintings[each(0..5)], each(0, 4, 24)))
}
