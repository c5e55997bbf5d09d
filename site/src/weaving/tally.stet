// How much yarn a tapestry took. Each bobbin is rounded up to a whole centimeter before anything is
// added, so the figures that people see add up exactly.
import fields
import ./bobbins { Bobbin }
import ./dyes { Dye }

pub data BobbinLine {
  number: Int,
  dye: Dye,
  name: Text,
  first_row: Int,
  last_row: Int,
  centimeters: Int,
}

pub data DyeLine { dye: Dye, name: Text, bobbins: Int, centimeters: Int }

pub BobbinLine is fields.Fields
pub DyeLine is fields.Fields

fn centimeters(bobbin: Bobbin) -> Int {
  // Someone who cuts the listed length never runs short, and wastes less than a centimeter.
  claim 0 <= result * 10 - bobbin.millimeters() < 10

  bobbin.millimeters().ceil_div(10)
}

pub fn total(wound: [Bobbin]) -> Int { wound.sum(centimeters) }

// People count bobbins and rows from 1.
pub fn by_bobbin(wound: [Bobbin]) -> List<BobbinLine> {
  claim result.size == wound.size and result.sum(line => line.centimeters) == total(wound)

  var lines = List<BobbinLine>()
  for index, bobbin in wound {
    lines.push(BobbinLine {
      number: index + 1,
      dye: bobbin.dye,
      name: bobbin.dye.label,
      first_row: bobbin.first_pass().row + 1,
      last_row: bobbin.last_pass().row + 1,
      centimeters: centimeters(bobbin),
    })
  }

  lines
}

pub fn by_dye(wound: [Bobbin]) -> List<DyeLine> {
  lines = Dye.all.map(dye => {
    dyed = wound.filter(bobbin => bobbin.dye == dye)
    DyeLine { dye, name: dye.label, bobbins: dyed.size, centimeters: total(dyed) }
  })

  lines.filter(line => line.bobbins > 0)
}

pub fn in_meters(length: Int) -> Text { "{length / 100}.{(length % 100).zero_pad(2)} m" }

// A line of either list, which someone has picked to see where its yarn went.
pub type Pick = dye(Dye) | bobbin(number: Int)

pub fn Pick.among(self, wound: [Bobbin]) -> List<Bobbin> {
  var picked = List<Bobbin>()
  for index, bobbin in wound {
    if self == :dye(bobbin.dye) or self == :bobbin(index + 1) { picked.push(bobbin) }
  }

  picked
}
