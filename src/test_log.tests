import test_tabs { css }
import server/scenarios { TestClient }
import ./checks { fail_gauge }
import ./main { play }
import ./reviews { busy_shop }
import ./valve_tests { Shop, open_shop }
import ./testing/screens { cells }
import ./testing/users { invited }

fn valves_found(client: TestClient, query: Query) -> List<Text> {
  client.send(Server.test_log.page(query)).rows.map(test => test.valve)
}

test "the log has the newest test first, and a gauge links to its own" with scenarios, test_tabs {
  play(() => {
    shop = busy_shop()
    _ = fail_gauge(shop.olga, shop.gauge, 50, 0.3)
    tab = shop.olga.open_tab("/tests")
    expect tab.texts(css("tbody td:nth-child(2) small"))
      == ["V-1", "V-4", "V-2", "V-7", "V-6", "V-3", "V-1", "V-5"]
    expect cells(tab, 7)[..6]
      == ["Pass recalled", "Fail", "Pass recalled", "Withdrawn", "Pass", "Pass stands"]
    expect tab.texts(css(".closest span"))[..3] == ["2.00", "1.00", "2.30"]

    tab.visit("/gauges/{shop.gauge}")
    tab.click("See its tests")
    expect tab.texts(css("tbody td:nth-child(2) small"))
      == ["V-1", "V-4", "V-2", "V-7", "V-3", "V-1", "V-5"]
  })
}

test "the log can be searched, filtered and sorted" with scenarios {
  play(() => {
    (shop, (bo, bo_id)) = (busy_shop(), invited("bo"))
    _ = Shop { ..shop, ann: bo }.record(40, 10.0)
    _ = fail_gauge(shop.olga, shop.gauge, 50, 0.3)
    expect valves_found(shop.ann, Query { search: "cafe g-2" }) == ["V-6"]
    expect valves_found(shop.ann, Query { filter: "technician:{bo_id}" }) == ["V-1"]
    expect valves_found(shop.ann, Query { filter: "verdict:recalled", sort: "day" })
      == ["V-1", "V-2", "V-1"]
    expect valves_found(shop.ann, Query { sort: "-margin" })[..3] == ["V-1", "V-3", "V-2"]
    expect shop.ann.send(Server.test_log.technicians()).map(it => it.label) == ["ann", "bo"]
  })
}

test "the second page starts where the first one ends" with scenarios {
  play(() => {
    shop = open_shop()
    for _ in 0..27 { _ = shop.record(50, 3.0) }
    second = shop.ann.send(Server.test_log.page(Query { page: 2, page_size: 25 }))
    expect second.total == 27 and second.rows.map(test => test.number) == [2, 1]
  })
}
