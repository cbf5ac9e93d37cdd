import test_tabs { css }
import server/scenarios { anonymous }
import ./account { joined }
import ./main { play }
import ./people { invited }

test "the office adds gauges, but not one serial number twice" with scenarios, test_tabs {
  play(() => {
    tab = invited("olga", :office).0.open_tab("/")
    expect tab.is_visible("The office hasn't added a gauge yet.")
    for serial in ["G-2", "G-1", " g-1"] {
      tab.click("Add a gauge")
      tab.type("Serial number", serial)
      tab.click("Add gauge")
    }

    expect tab.is_visible("Another gauge has that serial number.")
    tab.click("Cancel")
    expect tab.texts(css("main li strong")) == ["G-1", "G-2"]
  })
}

test "a technician can't add a gauge, and a stranger can't see any" with scenarios, test_tabs {
  play(() => {
    ann = joined("ann")
    expect not ann.open_tab("/").is_visible("Add a gauge")
    expect ann.send(Server.gauges.add(GaugeDetails { serial: "G-1", model: "" })) fails e
      and e.message == "Only the office can add or edit a gauge."
    expect anonymous().send(Server.gauges.list()) fails e and e.kind is :signed_out
  })
}
