// How much yarn a tapestry took. Each bobbin is rounded up to a whole centimeter before anything is
// added, so the figures that people see add up exactly.
import fields
import ./bobbins { Bobbin, estimated_millimeters }
import ./cartoon
import ./dyes { Dye }
import ./hook_count { hooks_on }
import ./tapestry { Tapestry }

// Each of a hook's two yarns takes this many millimeters.
const yarn_per_hook = 6

// Each warp is as long as the cloth, with half a meter more for tying. It isn't in any total here.
pub const warp_centimeters = (cartoon.row_count * bobbins.row_height + 500).ceil_div(10)

pub data BobbinLine {
  number: Int,
  dye: Dye,
  name: Text,
  first_row: Int,
  last_row: Int,
  centimeters: Int,
}

pub data DyeLine { dye: Dye, name: Text, bobbins: Int, centimeters: Int }

pub BobbinLine is fields.Fields
pub DyeLine is fields.Fields

spec fn estimated_centimeters(woven: Tapestry, bobbin: Bobbin) -> Int {
  (estimated_millimeters(bobbin) + 6 * hooks_on(woven, bobbin)).ceil_div(10)
}

spec fn estimated_total(woven: Tapestry, wound: [Bobbin]) -> Int {
  wound.sum(bobbin => estimated_centimeters(woven, bobbin))
}

pub fn centimeters(woven: Tapestry, bobbin: Bobbin) -> Int {
  claim result == estimated_centimeters(woven, bobbin)

  (bobbin.millimeters() + hooks_on(woven, bobbin) * yarn_per_hook).ceil_div(10)
}

fn length_of(woven: Tapestry, wound: [Bobbin]) -> Int {
  claim result == estimated_total(woven, wound)

  wound.sum(bobbin => centimeters(woven, bobbin))
}

pub fn total(woven: Tapestry) -> Int {
  claim result == estimated_total(woven, woven.bobbins)

  length_of(woven, woven.bobbins)
}

// People count bobbins and rows from 1.
spec fn describes(line: BobbinLine, woven: Tapestry, index: Int) -> Bool {
  bobbin = woven.bobbins[index]
  line.number == index + 1
    and line.dye == bobbin.dye
    and line.name == bobbin.dye.label
    and line.first_row == bobbin.passes[0].row + 1
    and line.last_row == bobbin.passes[bobbin.passes.size - 1].row + 1
    and line.centimeters == estimated_centimeters(woven, bobbin)
}

pub fn by_bobbin(woven: Tapestry) -> List<BobbinLine> {
  claim result.size == woven.bobbins.size and result.sum(line => line.centimeters) == total(woven)
  claim every index in 0..woven.bobbins.size { describes(result[index], woven, index) }

  var lines = List<BobbinLine>()
  for index, bobbin in woven.bobbins {
    lines.push(BobbinLine {
      number: index + 1,
      dye: bobbin.dye,
      name: bobbin.dye.label,
      first_row: bobbin.first_pass().row + 1,
      last_row: bobbin.last_pass().row + 1,
      centimeters: centimeters(woven, bobbin),
    })
  }

  lines
}

pub fn by_dye(woven: Tapestry) -> List<DyeLine> {
  // Each color that was used has one line, which counts and adds up just its own bobbins.
  claim every dye: Dye {
    result.count(line => line.dye == dye)
      == min(woven.bobbins.count(bobbin => bobbin.dye == dye), 1)
  }

  claim every line in result {
    dyed = woven.bobbins.filter(bobbin => bobbin.dye == line.dye)
    line.name == line.dye.label
      and line.bobbins == dyed.size
      and line.centimeters == estimated_total(woven, dyed)
  }

  lines = Dye.all.map(dye => {
    dyed = woven.bobbins.filter(bobbin => bobbin.dye == dye)
    DyeLine { dye, name: dye.label, bobbins: dyed.size, centimeters: length_of(woven, dyed) }
  })

  prove every dye: Dye {
    lines.count(line => line.bobbins > 0 and line.dye == dye)
      == min(woven.bobbins.count(bobbin => bobbin.dye == dye), 1)
  } by {
    prove every index in 0..lines.size { (lines[index].dye == dye) == (index == Int(dye)) }
    prove lines[Int(dye)].bobbins == woven.bobbins.count(bobbin => bobbin.dye == dye)
  }

  lines.filter(line => line.bobbins > 0)
}

spec fn share_of(woven: Tapestry, line: DyeLine, bobbin: Bobbin) -> Int {
  if bobbin.dye == line.dye { estimated_centimeters(woven, bobbin) } else { 0 }
}

pub proof fn colors_add_up(woven: Tapestry) {
  claim by_dye(woven).sum(line => line.centimeters) == total(woven)

  lines = by_dye(woven)
  prove every line in lines {
    line.centimeters == woven.bobbins.sum(bobbin => share_of(woven, line, bobbin))
  }

  prove every bobbin in woven.bobbins {
    estimated_centimeters(woven, bobbin) == lines.sum(line => share_of(woven, line, bobbin))
  } by {
    adds_up_shares(woven, lines, bobbin)
  }

  sum_by_rows_or_columns(
    lines,
    woven.bobbins,
    (line, bobbin) => share_of(woven, line, bobbin),
    line => line.centimeters,
    bobbin => estimated_centimeters(woven, bobbin),
  )
}

proof fn adds_up_shares(woven: Tapestry, lines: [DyeLine], bobbin: Bobbin) {
  claim lines.sum(line => share_of(woven, line, bobbin))
    == lines.count(line => line.dye == bobbin.dye) * estimated_centimeters(woven, bobbin)
}

pub fn in_meters(length: Int) -> Text { "{length / 100}.{(length % 100).zero_pad(2)} m" }

// A line of either list, which someone has picked to see where its yarn went.
pub type Pick = dye(Dye) | bobbin(number: Int)

pub fn Pick.among(self, wound: [Bobbin]) -> List<Bobbin> {
  claim if self is :dye(dye) { result == wound.filter(bobbin => bobbin.dye == dye) }
  claim if self is :bobbin(number) {
    if 1 <= number <= wound.size { result == [wound[number - 1]] } else { result.is_empty() }
  }

  var picked = List<Bobbin>()
  for index, bobbin in wound {
    if self == :dye(bobbin.dye) or self == :bobbin(index + 1) { picked.push(bobbin) }
  }

  picked
}
