import ./cartoon { Cartoon }
import ./seams { SlitLimit }
import ./sketches { Patch, patchwork, ragged, red_at, red_box, slant }
import ./tapestry { Tapestry, weave }
import ./wording

fn rows_of(painted: Cartoon, limit: SlitLimit = 4) -> Directions {
  directions.for_weaving(weave(painted, limit))
}

// The row that the page gives this number.
fn row_at(number: Int) -> Row { number - 1 }

fn woven_to(row: Row, rows: Directions) -> Progress {
  var progress = Progress()
  progress.move_to(row, rows)
  progress
}

test "the highest row isn't woven yet, and the one below it is" {
  (plain, boxed) = (rows_of(Cartoon()), rows_of(red_box()))
  expect [1, 21, 22, 72].map(number => woven_to(row_at(number), plain).changed_row(boxed))
    == [none, none, row_at(21), row_at(21)]
}

test "painting above my place can change a wrap or an end below it" {
  longer = rows_of(red_at(slant + [(13, 24)]))
  expect woven_to(row_at(24), rows_of(red_at(slant))).changed_row(longer) == row_at(21)
  taller = rows_of(red_box(rows: (21, 31)))
  expect woven_to(row_at(31), rows_of(red_box())).changed_row(taller) == row_at(30)
}

test "no move is made until a change is accepted" {
  hooked = rows_of(red_box(), limit: 0)
  var progress = woven_to(row_at(26), rows_of(red_box()))
  progress.move_to(row_at(each(1, 21, 26, 27)), hooked)
  expect (progress.place(), progress.changed_row(hooked)) == (row_at(26), row_at(21))
  progress.accept(row_at(26), hooked)
  progress.move_to(row_at(27), hooked)
  expect (progress.place(), progress.changed_row(hooked)) == (row_at(27), none)
}

// Each row's words, without its lengths, which are the only ones with a point inside them.
fn words_of(woven: Tapestry) -> List<Text> {
  directions.for_weaving(woven).map(steps => {
    text = steps.map(step => wording.sentences(woven, step)).join(" ").replace("\u{a0}", " ")
    text.words().list().filter(word => word.ends_with(".") or not word.has('.')).join(" ")
  })
}

test "the row that's named is the lowest whose words differ, lengths aside" (
  patches: List<Patch>,
  added: Patch,
  limits: (SlitLimit, SlitLimit),
  place: Row,
) {
  before = weave(patchwork(patches), limits.0)
  after = weave(patchwork(patches + [added]), limits.1)
  (followed, newest) = (words_of(before), words_of(after))
  progress = woven_to(place, directions.for_weaving(before))
  expect progress.changed_row(directions.for_weaving(after))
    == List.filled_by(place, row => followed[row] == newest[row]).find(false)
}

test "a place that was saved with no highest row is its own highest" {
  saved = """
    \{"woven":[
    [\{"bobbin":0,"pass":\{"dye":"undyed","row":0,"left":0,"right":63},"arrival":"started","lie":"over","is_last":false}],
    [\{"bobbin":0,"pass":\{"dye":"undyed","row":1,"left":0,"right":63},"arrival":"turned","lie":"over","is_last":false}]]}
    """
  progress = json.decode<Progress>(saved)
  expect (progress.place(), progress.highest()) == (2, 2)
  expect progress.changed_row(rows_of(Cartoon())) is none
}

test "progress reads back as it was saved" (seed: u16, first: Row, second: Row) {
  rows = rows_of(ragged(seed))
  var progress = woven_to(first, rows)
  progress.move_to(second, rows)
  expect json.try_decode<Progress>(json.encode(progress)) == progress
}
