// test/before_parts is a data folder that the last release with no parts wrote. In it, in 2026:
// - Gauges G and H had good checks on June 1, and G failed on September 1 by 0.30.
// - Valve D's minimum is 2. Test 3, with G on July 1, was corrected from 2.20 to 2.10.
// - Valve E had tests 5 to 7 with H, which read 0.90, 1.20 and 5.00, and the last was withdrawn.
//   Its minimum was then raised from 1 to 1.50.
// Ann recorded the tests, and Olga is in the office. It was written in a scene, so its passwords
// only work in one.
import test_tabs { css }
import server/scenarios { kill, start }
import ./main { play_on_data, set_today }
import ./retests
import ./valve_tests
import ./valves
import ./testing/requests { correcting }
import ./testing/samples { details_of }
import ./testing/users { signed_in }

const old_data = embed "../test/before_parts/"

test "an old valve has one part, with the minimum that it had" with scenarios {
  play_on_data(old_data, () => {
    expect signed_in("ann").send(Server.valves.list()).map(it => it.details)
      == [details_of("D", 2.0), details_of("E", 1.5)]
  })
}

test "an old test has one part, with the minimum and the result that it had" with scenarios {
  play_on_data(old_data, () => {
    ann = signed_in("ann")
    tests = [3, 5, 6, 7].map(number => ann.send(Server.valve_tests.report(number)).test)
    expect tests.map(
      it => "{it.valve} {it.gauge} {it.day} {it.part} {it.reading} {it.minimum} {it.verdict.name}"
    )
      == [
        "D G 2026-07-01 Reading 2.10 2.00 recalled",
        "E H 2026-07-01 Reading 0.90 1.00 failed",
        "E H 2026-07-02 Reading 1.20 1.00 passed",
        "E H 2026-07-03 Reading 5.00 1.00 withdrawn",
      ]
  })
}

test "an old recalled pass is on the list, locked, and has its correction on show"
    with scenarios, test_tabs {
  play_on_data(old_data, () => {
    ann = signed_in("ann")
    expect ann.send(Server.retests.list()).map(it => it.test.valve) == ["D"]
    expect ann.send(correcting(3, 2.1, 3.0)) fails e and e.message.contains("can only be lowered")

    ann.send(correcting(3, 2.1, 2.05))
    kill()
    start([])
    tab = ann.open_tab("/tests/3")
    expect tab.texts(css(".corrections span"))
      == ["Reading: 2.20 psi → 2.10 psi", "Reading: 2.10 psi → 2.05 psi"]
    expect tab.is_visible("Seat cleaned")
  })
}

test "an old valve that's given the usual parts stays on the list until it's retested"
    with scenarios, test_tabs {
  play_on_data(old_data, () => {
    set_today("10-02")
    (olga, ann) = (signed_in("olga"), signed_in("ann"))
    office = olga.open_tab("/retests")
    office.click("Cafe D")
    office.click("Edit")
    office.click("Use its kind's usual parts")
    office.click("Save")
    expect office.texts(css(".facts dt"))[3..] == ["Check 1", "Check 2", "Relief valve"]
    expect ann.send(Server.retests.list()).map(it => it.test.valve) == ["D"]

    tab = ann.open_tab("{office.address()}/record")
    tab.type("Check 1 (psi)", "6.00")
    tab.type("Check 2 (psi)", "1.50")
    tab.type("Relief valve (psi)", "2.50")
    tab.type("Gauge", "H")
    tab.type("Date of the test", "2026-09-02")
    tab.click("Record test")
    office.reload()
    expect office.is_visible("In date") and office.count(css("main .alert")) == 0
  })
}
