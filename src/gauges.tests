import test_tabs { css }
import server/scenarios { anonymous }
import ./main { play }
import ./testing/requests { add_gauge }
import ./testing/samples { day, failed_on, good_on }
import ./testing/users { invited, joined }

test "a gauge's condition follows its last check" {
  checked = good_on(10)
  expect condition(none, day(10)) is :unchecked
  expect condition(checked, day(each(10, 344))) is :accurate
  expect condition(checked, day(each(345, 375))) is :due_soon
  expect condition(checked, day(376)) is :overdue
  expect condition(failed_on(10, 0.5), day(each(10, 400))) is :failed
}

test "the office adds gauges, but not one serial number twice" with scenarios, test_tabs {
  play(() => {
    tab = invited("olga", :office).0.open_tab("/gauges")
    expect tab.is_visible("The office hasn't added a gauge yet.")
    for serial in ["G-2", "G-1", " g-1"] {
      tab.click("Gauges")
      tab.click("Add a gauge")
      tab.type("Serial number", serial)
      tab.click("Add gauge")
    }

    expect tab.is_visible("Another gauge has that serial number.")
    tab.click("Cancel")
    expect tab.texts(css(".card strong")) == ["G-1", "G-2"]
  })
}

test "the office edits a gauge, retires it and brings it back" with scenarios, test_tabs {
  play(() => {
    (olga, _) = invited("olga", :office)
    tab = olga.open_tab("/gauges/{add_gauge(olga, "G-1")}")
    tab.click("Edit")
    tab.type("Make and model", "Five-valve kit")
    tab.click("Save")
    tab.click("Retire")
    tab.click("Retire it")
    expect tab.is_visible("Five-valve kit") and tab.texts(css(".facts .badge")) == ["Retired"]
    tab.click("Put back in service")
    expect tab.texts(css(".facts .badge")) == ["Never checked"]
  })
}

test "editing a retired gauge leaves it retired, and its serial number stays taken" with scenarios {
  play(() => {
    (olga, _) = invited("olga", :office)
    id = add_gauge(olga, "G-1")
    olga.send(Server.gauges.set_retired(id, true))
    change = Edit.of(GaugeDetails { serial: "G-1" }, GaugeDetails { serial: "G-1", model: "Kit" })
    _ = olga.send(Server.gauges.update(id, change))
    expect olga.send(Server.gauges.one(id)).condition is :retired
    expect add_gauge(olga, "g-1") fails e and e.message == "Another gauge has that serial number."
  })
}

test "a technician can't change a gauge, and a stranger can't see any" with scenarios, test_tabs {
  play(() => {
    (id, ann) = (add_gauge(invited("olga", :office).0, "G-1"), joined("ann"))
    tab = ann.open_tab("/gauges")
    expect not tab.is_visible("Add a gauge")
    tab.click("Gauge G-1")
    expect not tab.is_visible("Edit") and not tab.is_visible("Retire")

    renaming = Edit.of(GaugeDetails { serial: "G-1" }, GaugeDetails { serial: "G-2" })
    expect ann.send(Server.gauges.update(id, renaming)) fails e and e.kind is :forbidden
    expect ann.send(Server.gauges.set_retired(id, true)) fails e and e.kind is :forbidden
    expect add_gauge(ann, "G-2") fails e and e.message == "Only the office can add or edit a gauge."
    expect anonymous().send(Server.gauges.list()) fails e and e.kind is :signed_out
  })
}
