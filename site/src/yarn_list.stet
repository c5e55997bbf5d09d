// The bobbins and the lengths of yarn that a finished tapestry used.
import extra/data_table { column }
import widgets/tabs
import ./cutting
import ./dye_table { DyeTable }
import ./weaving/dyes { Dye }
import ./spool { Spool }
import ./weaving/tally { Pick, in_meters }
import ./work

type Grouping = color | bobbin

pub view YarnList() {
  var grouping = Grouping.color

  <div>
    <tabs.Tabs
      id="yarn"
      aria-label="Yarn used"
      items={Grouping.all}
      selected={@grouping}
      on.select={
        @grouping = value
        cutting.pick(none)
      }
    >
      view label(tab) { "By {tab.name}" }
    </tabs.Tabs>
    <tabs.Panel id="yarn" class="lines">
      match @grouping {
        :color => <ByDye/>
        :bobbin => <ByBobbin/>
      }
    </tabs.Panel>
  </div>
}

view ByDye() {
  <DyeTable is_printed={false} class="scroller">
    view name(dye) {
      <YarnButton dye={dye} pick={:dye(dye)} label="Trace {dye.label}"/>
    }
  </DyeTable>
}

view ByBobbin() {
  live columns = [
    column("number", "#", width: 48),
    column("name", "Yarn", width: 136),
    column("first_row", "Rows", width: 68),
    column("centimeters", "Length", width: 80),
  ]
  live table = data_table.table(
    tally.by_bobbin(work.woven),
    line => "{line.number}",
    @columns,
    default_sort: "number",
    is_paged: false,
  )

  <data_table.Table table={@table} label="Yarn by bobbin" cards={false} class="scroller">
    view cell(line, field) {
      match field {
        "number" => "{line.number}"
        "name" => <YarnButton
          dye={line.dye}
          pick={:bobbin(line.number)}
          label="Trace {line.name}, bobbin {line.number}"
        />
        "first_row" if line.first_row == line.last_row => "{line.first_row}"
        "first_row" => "{line.first_row}–{line.last_row}"
        else => "{in_meters(line.centimeters)}"
      }
    }
  </data_table.Table>
}

view YarnButton(dye: Dye, pick: Pick, label: Str) {
  live is_picked = cutting.picked == pick

  <button
    class="plain yarn"
    aria-label={label}
    aria-pressed={@is_picked}
    on.click={cutting.pick(if @is_picked { none } else { pick })}
  >
    <Spool dye={dye}/>
    {dye.label}
  </button>
}
