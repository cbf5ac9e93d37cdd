// A report's table of every part that its test had.
import fields
import extra/data_table { column }
import ../../share/pressure { Pressure, Psi }
import ../../share/readings { Mark, Readings }
import ./pieces { Badge, reading_text, signed }

data Row { part: Text, reading: Pressure?, minimum: Pressure, margin: Psi?, mark: Mark? }

Row is fields.Fields

// `error` is the largest that has had the test reexamined.
pub view ReadingTable(taken: Readings, error: Pressure?) {
  live rows = taken.map(it => Row {
    part: it.part.name,
    reading: it.psi,
    minimum: it.part.minimum,
    margin: it.margin(),
    mark: it.mark(error),
  })

  live columns = [
    column("part", "Part", sortable: false),
    column("reading", "Reading", sortable: false, width: 130, numeric: true),
    column("minimum", "Minimum", sortable: false, width: 130, numeric: true),
    column("margin", "Margin", sortable: false, width: 130, numeric: true),
    column("mark", "Problem", sortable: false, width: 130, cell_class: "card-top"),
  ]
  live table = data_table.table(@rows, row => row.part, @columns, is_paged: false)

  <data_table.Table table={@table} class="in-pane" label="Readings" cell={ReadingCell}/>
}

view ReadingCell(row: Row, field: Text) {
  match field {
    "part" => "{row.part}"
    "reading" => "{reading_text(row.reading)}"
    "minimum" => "{row.minimum} psi"
    "margin" => "{row.margin.map(it => "{signed(it)} psi") else "—"}"
    else => if row.mark is some(mark) { <Badge label={mark.label} tone={mark.tone}/> }
  }
}
