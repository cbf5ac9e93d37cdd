import test_tabs { css, role }
import server/scenarios { becomes_true }
import ./main { play }
import ./testing/histories { office_with_every_status }
import ./testing/office { after_july, open_office }
import ./testing/requests { add_valve }
import ./testing/screens { cells }
import ./testing/users { joined, signed_in }

test "the first screen counts the valves, and lists the most urgent first"
    with scenarios, test_tabs {
  play(() => {
    office = office_with_every_status()
    _ = office.record(add_valve(office.olga, "J"), office.g, "2025-09-16", 6.0)
    tab = office.olga.open_tab("/")
    expect tab.texts(css(".tallies dt"))
      == ["Needs retest", "Failed", "Overdue", "Never tested", "Due soon", "In date"]
    expect tab.texts(css(".tallies dd")) == ["1", "1", "2", "1", "1", "1"]
    expect tab.texts(css(".gauge-notices .badge")) == ["Never checked", "Failed, don't use"]
    expect cells(tab, 2, within: "#retests") == ["E"]
    expect cells(tab, 2, within: "#due") == ["D", "J", "C", "F", "B"]
    expect not tab.is_visible("Record a test")

    tab.click(role(:link, "Overdue"))
    expect cells(tab, 2) == ["C", "J"]
  })
}

test "a long list of due valves is cut short, with a link to all of it" with scenarios, test_tabs {
  play(() => {
    office = open_office()
    _ = office.record(office.a, office.g, "09-19", 6.0)
    for n in 1..=10 { _ = add_valve(office.olga, "V-{n}") }
    tab = office.ann.open_tab("/")
    expect cells(tab, 2, within: "#due").size == 10
    tab.click("See all 12")
    expect cells(tab, 2).size == 12
  })
}

test "the five oldest retests are shown, with a link to all of them" with scenarios, test_tabs {
  play(() => {
    office = after_july()
    for n in 1..=6 {
      _ = office.record(add_valve(office.olga, "V{n}"), office.g, "07-0{8 - n}", 5.1)
    }

    _ = office.fail_g()
    tab = office.ann.open_tab("/")
    expect cells(tab, 2, within: "#retests") == ["A", "V6", "V5", "V4", "V3"]
    tab.click("See all 7")
    expect cells(tab, 2) == ["A", "V6", "V5", "V4", "V3", "V2", "V1"]
  })
}

test "a technician finds a valve in service by typing, to record its test"
    with scenarios, test_tabs {
  play(() => {
    tab = office_with_every_status().ann.open_tab("/")
    tab.click("Record a test")
    expect becomes_true(5s, () => tab.count(role(:option)) == 6)
    expect tab.texts(css("[role=option] .two-lines span"))[0] == "Cafe E"
    tab.type("Customer, address or serial number", "mill b")
    tab.press("enter")
    expect tab.is_visible("Cafe B · Valve B · 1 Mill Road")
  })
}

test "typing a whole serial number picks that valve, though others begin with it"
    with scenarios, test_tabs {
  play(() => {
    office = open_office()
    _ = office.record(add_valve(office.olga, "V-1"), office.g, "08-20", 6.0)
    for n in 10..20 { _ = add_valve(office.olga, "V-{n}") }
    tab = office.ann.open_tab("/")
    tab.click("Record a test")
    expect becomes_true(5s, () => tab.count(role(:option)) == 8)
    tab.type("Customer, address or serial number", "V-1")
    tab.press("enter")
    expect tab.texts(css("main hgroup p")) == ["Cafe V-1 · Valve V-1 · 1 Mill Road"]
  })
}

test "a new office is told how to begin" with scenarios, test_tabs {
  play(() => {
    expect signed_in("admin").open_tab("/").is_visible("Add your gauges")
    expect joined("ann").open_tab("/").has_text(css("main"), "Once the office has added valves")
  })
}
