// The table of tests that several screens have.
import locale
import extra/data_table { Column, column }
import ../../src/valve_tests { ListedTest }
import ./pieces { Badge, Unbroken, signed }

// A whole list of tests, in the order given. `except` is a field that they all share.
pub view TestTable(tests: List<ListedTest>, except: Str, label: Str, empty: Str = "") {
  live columns = test_columns(except: except)
  live table = data_table.table(tests, test => "{test.number}", @columns, is_paged: false)

  <data_table.Table table={@table} class="in-pane" label={label} empty={empty} cell={TestCell}/>
}

// Draws the column whose field is `field`.
pub view TestCell(test: ListedTest, field: Text) {
  match field {
    "day" => <a class="row-link" href="/tests/{test.number}">{locale.date(test.day)}</a>
    "customer" => <div class="two-lines">
      <span>{test.customer}</span><small><Unbroken text={test.valve}/></small>
    </div>
    "gauge" => <Unbroken text={test.gauge}/>
    "technician" => "{test.technician}"
    "reading" => <div class="two-lines closest">
      <span>"{test.reading}"</span><small>{test.part}</small>
    </div>
    "margin" => "{signed(test.margin)}"
    else => <Badge label={test.verdict.label} tone={test.verdict.tone}/>
  }
}

pub fn test_columns(except: Str = "") -> List<Column> {
  columns: List<Column> = [
    column("day", "Tested on", width: 106),
    column("customer", "Valve", also_shows: ["valve"]),
    column("technician", "Technician"),
    column("gauge", "Gauge"),
    column("reading", "Closest reading (psi)", width: 170, numeric: true),
    column("margin", "Margin", width: 84, numeric: true),
    column("verdict", "Result", width: 136, cell_class: "card-top"),
  ]

  columns.filter(it => it.field != except)
}
