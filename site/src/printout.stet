// The pattern on paper. It's ready for as long as Weave along is open, so the browser's own Print
// gives it too.
import extra/data_table { column }
import ./along
import ./weaving/cartoon { warp_count }
import ./chart { Chart }
import ./weaving/directions
import ./weaving/tally { in_meters, warp_centimeters }
import ./weaving/wording
import ./work

pub view Printout() {
  <article class="printout light">
    <Supplies/>
    <Chart/>
    <AllRows/>
  </article>
}

view Supplies() {
  live warp = "{in_meters(warp_centimeters)}, {in_meters(warp_count * warp_centimeters)} in all"

  <section class="supplies">
    <h2>"What you need"</h2>
    <p>"Slit limit: {work.limit.with_noun("row", "rows")}."</p>
    <Colors/>
    <p>"Yarn: {in_meters(tally.total(work.woven))} in all."</p>
    <p>
      "At most {directions.most_bobbins(along.rows).with_noun("bobbin", "bobbins")} in one row."
    </p>
    <p>"Warp: {warp_count} lengths of {@warp}."</p>
  </section>
}

view Colors() {
  live columns = [
    column("name", "Yarn", sortable: false),
    column("bobbins", "Bobbins", sortable: false),
    column("centimeters", "Length", sortable: false),
  ]
  live table = data_table.table(
    tally.by_dye(work.woven).sorted_by(line => -line.centimeters),
    line => line.name,
    @columns,
  )

  <data_table.Table table={@table} label="Yarn by color" cards={false} class="colors">
    view cell(line, field) {
      match field {
        "name" => "{line.name}"
        "bobbins" => "{line.bobbins}"
        else => "{in_meters(line.centimeters)}"
      }
    }
  </data_table.Table>
}

view AllRows() {
  <section class="all-rows">
    <h2>"Directions, seen from the back"</h2>
    for row, steps in along.rows key row {
      <div>
        <h3>{wording.heading(row)}</h3>
        <ul>
          for index, step in steps key index { <li>{wording.sentences(work.woven, step)}</li> }
        </ul>
      </div>
    }
  </section>
}
