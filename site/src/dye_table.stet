// The yarn by color, longest first, both beside the hanging work and in the print.
import extra/data_table { Column, column }
import ./weaving/dyes { Dye }
import ./weaving/tally { in_meters }
import ./work

// On paper, the columns can't be sorted, and they share the sheet's width.
fn columns_for(is_printed: Bool) -> List<Column> {
  columns = [
    column("name", "Yarn", width: 136),
    column("bobbins", "Bobbins", width: 92),
    column("centimeters", "Length", width: 80),
  ]
  if is_printed {
    columns.map(it => Column { ..it, sortable: false, width: none })
  } else {
    columns
  }
}

pub view DyeTable(is_printed: Bool, name: view(Dye), ...div) {
  live lines = tally.by_dye(work.woven)
  live columns = columns_for(is_printed)

  // A table that can't be sorted takes no default order, so the print's lines come sorted. The list
  // draws only the lines that are in view, but the print has them all on the table's first page.
  live table = data_table.table(
    if is_printed { @lines.sorted_by(line => -line.centimeters) } else { @lines },
    line => line.name,
    @columns,
    default_sort: if is_printed { "" } else { "-centimeters" },
    is_paged: is_printed,
  )

  <data_table.Table table={@table} label="Yarn by color" cards={false} ...>
    view cell(line, field) {
      match field {
        "name" => name(line.dye)
        "bobbins" => "{line.bobbins}"
        else => "{in_meters(line.centimeters)}"
      }
    }
  </data_table.Table>
}
