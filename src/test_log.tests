import test_tabs { css }
import server/scenarios { TestClient }
import ./main { play }
import ./testing/histories { busy_office }
import ./testing/office { after_july, open_office }
import ./testing/requests { add_valve }
import ./testing/screens { cells }
import ./testing/users { invited, joined }

fn valves_found(client: TestClient, query: Query) -> List<Text> {
  client.send(Server.test_log.page(query)).rows.map(test => test.valve)
}

test "the log has the newest test first, and a gauge links to its own" with scenarios, test_tabs {
  play(() => {
    office = busy_office()
    _ = office.check(office.g, "09-19", error: 0.3)
    tab = office.olga.open_tab("/tests")
    expect tab.texts(css("tbody td:nth-child(2) small")) == ["A", "D", "B", "X", "F", "C", "A", "E"]
    expect cells(tab, 7)[..6]
      == ["Pass recalled", "Fail", "Pass recalled", "Withdrawn", "Pass", "Pass stands"]
    expect tab.texts(css(".closest span"))[..3] == ["5.00", "4.00", "5.30"]

    tab.visit("/gauges/{office.g}")
    tab.click("See its tests")
    expect tab.texts(css("tbody td:nth-child(2) small")) == ["A", "D", "B", "X", "C", "A", "E"]
  })
}

test "the log can be searched, filtered and sorted" with scenarios {
  play(() => {
    (office, (bo, bo_id)) = (busy_office(), invited("bo"))
    _ = office.record(office.a, office.g, "09-09", 15.0, by: bo)
    _ = office.check(office.g, "09-19", error: 0.3)
    expect valves_found(office.ann, Query { search: "cafe h" }) == ["F"]
    expect valves_found(office.ann, Query { filter: "technician:{bo_id}" }) == ["A"]
    expect valves_found(office.ann, Query { filter: "verdict:recalled", sort: "day" })
      == ["A", "B", "A"]
    expect valves_found(office.ann, Query { sort: "-margin" })[..3] == ["A", "C", "B"]
    expect office.ann.send(Server.test_log.technicians()).map(it => it.label) == ["ann", "bo"]
  })
}

test "the log sorts by technician, gauge or result, and then by date" with scenarios {
  play(() => {
    (office, bo) = (after_july(), joined("bo"))
    _ = office.record(office.b, office.h, "07-02", 4.0)
    _ = office.record(office.c, office.g, "07-03", 9.0, by: bo)
    _ = office.record(add_valve(office.olga, "D"), office.h, "06-30", 9.0, by: bo)
    _ = office.fail_g()
    expect valves_found(office.ann, Query { sort: "technician" }) == ["A", "B", "D", "C"]
    expect valves_found(office.ann, Query { sort: "-technician" }) == ["C", "D", "B", "A"]
    expect valves_found(office.ann, Query { sort: "gauge" }) == ["A", "C", "D", "B"]
    expect valves_found(office.ann, Query { sort: "verdict" }) == ["D", "C", "A", "B"]
  })
}

test "the second page starts where the first one ends" with scenarios {
  play(() => {
    office = open_office()
    for _ in 0..27 { _ = office.record(office.a, office.g, "09-19", 6.0) }
    second = office.ann.send(Server.test_log.page(Query { page: 2, page_size: 25 }))
    expect second.total == 27 and second.rows.map(test => test.number) == [2, 1]
  })
}
