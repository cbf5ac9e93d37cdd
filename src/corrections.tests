import tasks
import test_tabs { css }
import server/scenarios { wait }
import ./main { play }
import ./people
import ./testing/office { after_july, july_pass, open_office }
import ./testing/requests { correcting, withdrawing }
import ./testing/users { invited, joined, signed_in }

test "a technician corrects their reading, and the report keeps each one"
    with scenarios, test_tabs {
  play(() => {
    office = open_office()
    tab = office.ann.open_tab("/tests/{office.record(office.a, office.g, "09-19", 4.2)}")
    for reading in ["5.1", "5.7"] {
      tab.click("Correct the readings")
      tab.type("Reading (psi)", reading)
      tab.type("Reason", "Misread my notes")
      tab.click("Save correction")
    }

    expect tab.is_visible("Pass") and tab.texts(css(".stats dd"))[0] == "5.70 psi"
    expect tab.texts(css(".corrections span"))
      == ["Reading: 4.20 psi → 5.10 psi", "Reading: 5.10 psi → 5.70 psi"]
  })
}

test "a correction has to change something, and can't blank a reading" with scenarios, test_tabs {
  play(() => {
    office = open_office()
    tab = office.ann.open_tab("/tests/{office.record(office.a, office.g, "09-19", 4.2)}")
    tab.click("Correct the readings")
    tab.type("Reason", "Misread my notes")
    tab.click("Save correction")
    expect tab.is_visible("Those are the readings already.")
    tab.type("Reading (psi)", "")
    tab.click("Save correction")
    expect tab.is_visible("A correction can't blank a reading.")
  })
}

test "a correction names each of its test's parts at most once, and no other" with scenarios {
  play(() => {
    office = open_office()
    number = office.record(office.a, office.g, "09-19", 4.2)
    typed = [
      NewReading { part: "Reading", psi: 5.5 },
      NewReading { part: each("Bypass", " reading"), psi: 4.0 },
    ]
    expect office.ann.send(
      Server.corrections.correct(number, Seen.of([some(4.2)]), typed, "A slip")
    ) fails e and e.message == "Those aren't this test's parts."
  })
}

test "nobody else can alter a reading, not even an admin" with scenarios, test_tabs {
  play(() => {
    (office, bo) = (open_office(), joined("bo"))
    number = office.record(office.a, office.g, "09-19", 4.2)
    for other in [copy bo, copy office.olga, signed_in("admin")] {
      expect not other.open_tab("/tests/{number}").is_visible("Correct the readings")
      expect other.send(correcting(number, 4.2, 5.5)) fails e
        and e.message == "Only the technician who took a reading can correct it."
    }

    expect not bo.open_tab("/tests/{number}").is_visible("Withdraw")
    expect bo.send(withdrawing(number)) fails e and e.kind is :forbidden
    expect office.verdict(number) is :failed
  })
}

test "a technician who has moved to the office can withdraw their old test, but not correct it"
    with scenarios, test_tabs {
  play(() => {
    (office, (bo, bo_id)) = (open_office(), invited("bo"))
    number = office.record(office.a, office.g, "09-19", 4.2, by: bo)
    signed_in("admin").send(Server.people.set_role(bo_id, :office))
    expect bo.send(correcting(number, 4.2, each(5.5, 4.0))) fails e and e.kind is :forbidden
    expect not bo.open_tab("/tests/{number}").is_visible("Correct the readings")
    expect office.verdict(number) is :failed
    bo.send(withdrawing(number))
  })
}

test "its technician or the office withdraws a test, which is then closed"
    with scenarios, test_tabs {
  play(() => {
    office = open_office()
    number = office.record(office.a, office.g, "09-19", 5.5)
    tab = each(office.ann, office.olga).open_tab("/tests/{number}")
    tab.click("Withdraw")
    tab.type("Reason", "Wrong valve")
    tab.click("Withdraw test")
    expect tab.is_visible("Withdrawn") and tab.has_text(css("main"), "“Wrong valve”")
    expect not tab.is_visible("Withdraw") and not tab.is_visible("Correct the readings")
    expect office.ann.send(correcting(number, 5.5, 6.0)) fails e
      and e.message == "That test has been withdrawn."
    expect office.olga.send(withdrawing(number)) fails e
      and e.message == "That test has been withdrawn."
  })
}

test "a blank or overlong reason gets a message, and withdraws no test or check"
    with scenarios, test_tabs {
  play(() => {
    office = open_office()
    (number, failure) =
      (office.record(office.a, office.g, "09-09", 5.5), office.check(office.g, "09-19", error: 0.5))
    (path, button) =
      each(("/tests/{number}", "Withdraw test"), ("/checks/{failure}", "Withdraw check"))
    tab = office.olga.open_tab(path)
    tab.click("Withdraw")
    tab.type("Reason", each(" ".repeat(2), "x".repeat(201)))
    tab.click(button)
    expect tab.is_visible("Say why, in up to 200 characters.")
    expect office.verdict(number) is :recalled
  })
}

test "a technician can't raise or withdraw a reading once its gauge has failed" with scenarios {
  play(() => {
    office = open_office()
    (close, clear) = (
      office.record(office.a, office.g, "09-09", 5.2),
      office.record(office.a, office.g, "09-10", 11.0),
    )
    _ = office.check(office.g, "09-19", error: 0.5)
    expect office.ann.send(correcting(close, 5.2, 6.0)) fails e
      and e.message.contains("can only be lowered")
    expect office.ann.send(withdrawing(close)) fails e and e.message.contains("only the office")

    office.ann.send(correcting(clear, 11.0, 5.3))
    office.olga.send(withdrawing(close))
    expect office.verdict(clear) is :recalled and office.verdict(close) is :withdrawn
  })
}

test "an open correction doesn't blame the gauge when the test is withdrawn"
    with scenarios, test_tabs {
  play(() => {
    office = open_office()
    number = office.record(office.a, office.g, "09-09", 5.5)
    tab = office.ann.open_tab("/tests/{number}")
    tab.click("Correct the readings")
    office.olga.send(withdrawing(number))
    wait(3s)
    expect tab.has_text(css("main"), "olga withdrew this")
    expect not tab.has_text(css("form"), "Its gauge has failed")
  })
}

test "whatever happens while a correction is open, it says that the gauge failed just if it did"
    with scenarios, test_tabs {
  play(() => {
    (office, (bo, bo_id)) = (open_office(), invited("bo"))
    number = office.record(office.a, office.g, "09-09", 5.5, by: bo)
    tab = bo.open_tab("/tests/{number}")
    tab.click("Correct the readings")

    has_failed = each(false, true)
    if each(false, true) {
      signed_in("admin").send(Server.people.set_role(bo_id, :office))
    }

    if each(false, true) { office.olga.send(withdrawing(number)) }
    if has_failed { _ = office.check(office.g, "09-19", error: 0.3) }
    wait(3s)
    expect tab.has_text(css("form"), "Its gauge has failed") == has_failed
  })
}

test "a correction is stopped once by another that's made after the report opened"
    with scenarios, test_tabs {
  play(() => {
    office = after_july()
    (tab, is_open_first) = (office.ann.open_tab("/tests/{july_pass}"), each(true, false))
    if is_open_first { tab.click("Correct the readings") }
    office.ann.send(correcting(july_pass, 5.2, 5.4))
    wait(each(0s, 5s))
    if not is_open_first { tab.click("Correct the readings") }
    tab.type("Reading (psi)", "5.6")
    tab.type("Reason", "Misread my notes")
    tab.click("Save correction")
    expect tab.count(css("form .form-error")) == 1 and office.report(july_pass).test.reading == 5.4

    wait(5s)
    tab.click("Save correction")
    expect tab.count(css("dialog[open]")) == 0 and office.report(july_pass).test.reading == 5.6
  })
}

test "of several corrections made at once from one reading, one is saved" with scenarios {
  play(() => {
    office = open_office()
    number = office.record(office.a, office.g, "09-19", 5.5)
    readings: List<Pressure> = [6.0, 7.0, 8.0]
    replies = tasks.map_index(3, i => office.ann.post_call(correcting(number, 5.5, readings[i])))
    expect replies.count(reply => reply.status() == 200) == 1
    expect office.report(number).corrections.size == 1
    expect office.olga.send(withdrawing(number)) fails e and e.code == "changed_elsewhere"
  })
}
