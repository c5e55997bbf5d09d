// The pattern on paper. It's ready for as long as Weave along is open, so the browser's own Print
// gives it too.
import ./along
import ./weaving/cartoon { warp_count }
import ./chart { Chart }
import ./weaving/directions
import ./dye_table { DyeTable }
import ./weaving/tally { in_meters, warp_centimeters }
import ./weaving/wording
import ./work

pub view Printout() {
  <article class="printout light">
    <Supplies/>
    <Chart/>
    <AllRows/>
  </article>
}

view Supplies() {
  live warp = "{in_meters(warp_centimeters)}, {in_meters(warp_count * warp_centimeters)} in all"

  <section class="supplies">
    <h2>"What you need"</h2>
    <p>"Slit limit: {work.limit.with_noun("row", "rows")}."</p>
    <DyeTable is_printed={true} class="colors">
      view name(dye) { {dye.label} }
    </DyeTable>
    <p>"Yarn: {in_meters(tally.total(work.woven))} in all."</p>
    <p>
      "At most {directions.most_bobbins(along.rows).with_noun("bobbin", "bobbins")} in one row."
    </p>
    <p>"Warp: {warp_count} lengths of {@warp}."</p>
  </section>
}

view AllRows() {
  <section class="all-rows">
    <h2>"Directions, seen from the back"</h2>
    for row, steps in along.rows key row {
      <div>
        <h3>{wording.heading(row)}</h3>
        <ul>
          for index, step in steps key index { <li>{wording.sentences(work.woven, step)}</li> }
        </ul>
      </div>
    }
  </section>
}
