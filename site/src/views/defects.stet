// Every defect, in a table that can be sorted.
import extra/data_table
import ../drawing/rows { rows_of }
import ../drawing/words { millimeters }
import ../state/drive
import ../state/picking

live rows = rows_of(drive.survey)

pub view Defects() {
  live columns = [
    data_table.column("kind", "Defect"),
    data_table.column("surface", "Surface"),
    data_table.column("length", "Length"),
    data_table.column("errors", "Bad"),
    data_table.column("spares", "Spares"),
  ]
  live table = data_table.table(@rows, row => "{row.index}", @columns, is_paged: false)

  task follow_selection {
    restart on picking.current

    // In a narrow window the list is below the pictures, and the whole page would scroll to it.
    if Window.matches_media("(max-width: 880px)") { return }
    if picking.current is :defect(index, _) { Window.reveal_row("defects", "{index}") }
  }

  <data_table.Table
    id="defects"
    table={@table}
    label="Defects"
    empty="There are no defects on this drive."
    cards={false}
  >
    view cell(row, field) {
      match field {
        "kind" => <button
          class="plain row-link kind-{row.kind.name}"
          aria-current={if picking.defects.has(row.index) { "true" } else { none }}
          on.click={picking.pick_defect(row.index)}
        >
          {row.name}
        </button>
        "length" => "{millimeters(row.length)}"
        "errors" => "{row.errors.with_commas()}"
        "spares" => "{row.spares.with_commas()}"
        else => "{row.surface}"
      }
    }
  </data_table.Table>
}
