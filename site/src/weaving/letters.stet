// A painting as text, for saving. It has one dye's letter for each crossing, from the bottom left.
import ./cartoon { Cartoon, all_crossings }
import ./dyes { Dye }

pub fn write(painted: Cartoon) -> Text {
  var text = ""
  for crossing in all_crossings() {
    text.push_char(painted.at(crossing.warp, crossing.row).letter)
  }

  text
}

pub fn read(text: Str) -> Cartoon? {
  crossings = all_crossings()
  if text.size != crossings.size { return none }
  var painted = Cartoon()
  for index, crossing in crossings {
    painted.paint([crossing], try Dye.all.first_where(dye => dye.letter == Char(text[index])))
  }

  painted
}
