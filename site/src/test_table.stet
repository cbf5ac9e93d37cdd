// The cells of a table of tests, which several screens have.
import locale
import extra/data_table { Column, column }
import ../../src/valve_tests { ListedTest }
import ./parts { Badge, signed }

// Draws the column whose field is `field`.
pub view TestCell(test: ListedTest, field: Text) {
  match field {
    "day" => <a class="row-link" href="/tests/{test.number}">{locale.date(test.day)}</a>
    "customer" => <div class="two-lines">
      <span>{test.customer}</span><small>{test.valve}</small>
    </div>
    "gauge" => "{test.gauge}"
    "technician" => "{test.technician}"
    "reading" => "{test.reading}"
    "margin" => "{signed(test.margin)}"
    else => <Badge label={test.verdict.label} tone={test.verdict.tone}/>
  }
}

// `except` is the field that all of the rows share, if any.
pub fn test_columns(except: Str = "") -> List<Column> {
  columns: List<Column> = [
    column("day", "Tested on"),
    column("customer", "Valve", also_shows: ["valve"]),
    column("technician", "Technician"),
    column("gauge", "Gauge"),
    column("reading", "Reading (psi)", numeric: true),
    column("margin", "Margin", numeric: true),
    column("verdict", "Result", cell_class: "card-top"),
  ]

  columns.filter(it => it.field != except)
}
