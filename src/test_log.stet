// Every test ever recorded. That grows by the year, so the page is sent one page of it at a time.
import calls
import text_search
import extra/data_table { FilterOption, Query, ServerPage }
import extra/text_order
import server/backend { User }
import ./access
import ./account
import ./state { State }
import ./valve_tests { ListedTest }

// The work grows faster than the query does. This leaves room to tick 600 gauges or technicians.
const most_query_bytes = 30_000

export query page(user: User, db: State, query: Query) -> ServerPage<ListedTest> {
  if query.search.size + query.filter.size + query.sort.size > most_query_bytes {
    fail calls.invalid("That search is too long.")
  }

  checks = access.checks(db, user)
  (gauge_ids, technician_ids) = (query.filter_values("gauge"), query.filter_values("technician"))
  (verdicts, words) = (query.filter_values("verdict"), query.search_words())

  var found = access.tests(db, user)
    .filter(test => allows(gauge_ids, test.gauge_id) and allows(technician_ids, test.technician_id))
    .map(test => valve_tests.listed(db, user, test, checks))
  found.retain(test => allows(verdicts, test.verdict.name) and has_words(test, words))

  order = query.order("-day")
  sort(edit found, order.field)
  if order.is_descending { found.reverse() }
  query.page_of(found)
}

// A filter with nothing ticked allows everything.
fn allows(ticked: [Text], value: Str) -> Bool { ticked.is_empty() or ticked.any(it => it == value) }

fn has_words(test: ListedTest, words: [Text]) -> Bool {
  words.all(
    word => text_search.contains(
      "{test.customer} {test.valve} {test.gauge} {test.technician}",
      word,
    )
  )
}

fn sort(edit tests: List<ListedTest>, field: Str) {
  tests.sort_by(test => (test.day, test.number))
  match field {
    "customer" => text_order.sort_by(edit tests, test => test.customer)
    "technician" => text_order.sort_by(edit tests, test => test.technician)
    "gauge" => text_order.sort_by(edit tests, test => test.gauge)
    "reading" => tests.sort_by(test => test.reading.units)
    "margin" => tests.sort_by(test => test.margin.units)
    "verdict" => tests.sort_by(test => Int(test.verdict))
    else => {}
  }
}

// Everyone who has recorded a test, for the log's filter.
export query technicians(user: User, db: State) -> List<FilterOption> {
  var options = access.technician_ids(db, user)
    .map(id => FilterOption { value: id, label: account.name_of(db, id) })
  text_order.sort_by(edit options, option => option.label)
  options
}
