// No correction of a gauge brings a valve to rest on late passes.
import tasks
import server/scenarios
import ../share/readings { usual_parts }
import ./checks
import ./main { play }
import ./testing/office { Office, after_july, after_june, after_september, september_failure }
import ./testing/requests { correcting_gauge }
import ./testing/users { signed_in }

fn expect_to_stay_with_h(office: Office, number: Int) {
  expect office.ann.send(correcting_gauge(number, office.g)) fails e
    and e.message.contains("needs a retest with a sound gauge")
  expect office.report(number).test.gauge == "H" and office.report(number).corrections.is_empty()
}

fn move_to_g(office: Office, number: Int) {
  office.ann.send(correcting_gauge(number, office.g))
  expect office.report(number).test.gauge == "G"
}

test "the pass that let a late one in keeps its gauge until the retest, even an admin's"
    with scenarios {
  play(() => {
    opened = after_september()
    office = Office { ..opened, ann: each(copy opened.ann, signed_in("admin")) }
    first = office.record(office.a, office.h, "08-01", each(9.0, 5.3))
    _ = office.record(office.a, office.g, "08-02", 9.0)
    expect_to_stay_with_h(office, first)

    _ = office.record(office.a, office.h, "10-01", 9.0)
    move_to_g(office, first)
  })
}

test "of two late passes on one day, only the first to be corrected moves" with scenarios {
  play(() => {
    office = after_september()
    passes = [
      office.record(office.a, office.h, "08-01", 9.0),
      office.record(office.a, office.h, "08-01", 9.0),
    ]
    first = each(0, 1)
    move_to_g(office, passes[first])
    expect_to_stay_with_h(office, passes[1 - first])
  })
}

test "of two late passes that are corrected at once, one moves" with scenarios {
  play(() => {
    office = after_september()
    passes = [
      office.record(office.a, office.h, "08-01", 9.0),
      office.record(office.a, office.h, "08-01", 9.0),
    ]
    replies = tasks.map_index(2, i => office.ann.post_call(correcting_gauge(passes[i], office.g)))
    expect replies.map(it => it.status()).sorted() == [200, 400]
  })
}

test "a late pass is still refused once its failure has been entered again" with scenarios {
  play(() => {
    office = after_september()
    late = office.record(office.a, office.h, "08-01", 9.0)
    _ = office.check(office.g, each("09-01", "09-02"), error: 0.4)
    office.olga.send(Server.checks.withdraw(september_failure, "It says 0.40"))
    expect_to_stay_with_h(office, late)
  })
}

test "a failure makes a pass late even if it was withdrawn before that was recorded"
    with scenarios {
  play(() => {
    office = after_september()
    office.olga.send(Server.checks.withdraw(september_failure, "It says 0.40"))
    late = office.record(office.a, office.h, "08-01", 9.0)
    _ = office.check(office.g, "09-01", error: 0.4)
    expect_to_stay_with_h(office, late)

    _ = office.record(office.a, office.h, "10-01", 9.0)
    move_to_g(office, late)
  })
}

test "a failure that's only withdrawn holds up no pass" with scenarios {
  play(() => {
    office = after_september()
    pass = office.record(office.a, office.h, "08-01", 9.0)
    office.olga.send(Server.checks.withdraw(september_failure, "Wrong gauge"))
    move_to_g(office, pass)
  })
}

test "a pass that was recorded before the failure was entered moves, and stands" with scenarios {
  play(() => {
    office = after_july()
    pass = office.record(office.a, office.h, "08-01", 9.0)
    _ = office.fail_g()
    move_to_g(office, pass)
    expect office.verdict(pass) is :stands and office.status(office.a) is :in_date
  })
}

test "a later pass moves if it's then recalled, or its valve needed no retest" with scenarios {
  play(() => {
    office = after_september()
    is_close = each(true, false)
    pass = if is_close {
      office.record(office.a, office.h, "08-01", 5.3)
    } else {
      office.record(office.b, office.h, "08-01", 9.0)
    }

    move_to_g(office, pass)
    expect office.verdict(pass) == if is_close { :recalled } else { :stands }
    expect office.retest_list() == ["A"]
  })
}

// ## Tests of several parts

fn three_part_pass() -> Office {
  office = after_june(usual_parts)
  _ = office.record_parts(office.a, office.g, "07-01", [5.2, 2.0, 3.0])
  office
}

test "a late pass doesn't get past a retest by being recorded with another gauge" with scenarios {
  play(() => {
    office = three_part_pass()
    _ = office.fail_g()
    late = office.record_parts(office.a, office.h, "08-01", [9.0, 3.0, 4.0])
    expect_to_stay_with_h(office, late)

    _ = office.record_parts(office.a, office.h, "10-01", [9.0, 3.0, 4.0])
    move_to_g(office, late)
    expect office.verdict(late) is :stands
  })
}

test "a pass moves to a gauge that recalls it, and its valve is back on the list" with scenarios {
  play(() => {
    office = three_part_pass()
    _ = office.fail_g()
    move_to_g(office, office.record_parts(office.a, office.h, "08-01", [5.3, 3.0, 4.0]))
    expect office.status(office.a) is :retest
  })
}

test "a repaired valve's pass isn't held up by a failure that was entered after it" with scenarios {
  play(() => {
    office = three_part_pass()
    _ = office.record_parts(office.b, office.g, "07-01", [4.0, none, none])
    repaired = office.record_parts(office.b, office.g, "07-01", [6.0, 1.5, 2.5])
    _ = office.check(office.h, "09-01", error: 0.3)
    office.ann.send(correcting_gauge(repaired, office.h))
    expect office.verdict(repaired) is :stands and office.status(office.b) is :in_date
  })
}
