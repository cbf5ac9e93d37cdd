import tasks
import test_tabs { css }
import server/scenarios { wait }
import ./checks { fail_gauge }
import ./main { play }
import ./people
import ./valve_tests { Shop, open_shop }
import ./testing/requests { correcting, withdrawing }
import ./testing/samples { withdrawn }
import ./testing/users { invited, joined, signed_in }

test "a technician corrects their reading, and the report keeps each one"
    with scenarios, test_tabs {
  play(() => {
    shop = open_shop()
    tab = shop.ann.open_tab("/tests/{shop.record(50, 1.2)}")
    for reading in ["2.1", "2.7"] {
      tab.click("Correct the readings")
      tab.type("Reading (psi)", reading)
      tab.type("Reason", "Misread my notes")
      tab.click("Save correction")
    }

    expect tab.is_visible("Pass") and tab.texts(css(".stats dd"))[0] == "2.70 psi"
    expect tab.texts(css(".corrections span"))
      == ["Reading: 1.20 psi → 2.10 psi", "Reading: 2.10 psi → 2.70 psi"]
  })
}

test "a correction has to change something, and can't blank a reading" with scenarios, test_tabs {
  play(() => {
    shop = open_shop()
    tab = shop.ann.open_tab("/tests/{shop.record(50, 1.2)}")
    tab.click("Correct the readings")
    tab.type("Reason", "Misread my notes")
    tab.click("Save correction")
    expect tab.is_visible("Those are the readings already.")
    tab.type("Reading (psi)", "")
    tab.click("Save correction")
    expect tab.is_visible("A correction can't blank a reading.")
  })
}

test "a correction names each of its test's parts at most once, and no other" with scenarios {
  play(() => {
    shop = open_shop()
    number = shop.record(50, 1.2)
    typed = [
      NewReading { part: "Reading", psi: 2.5 },
      NewReading { part: each("Bypass", " reading"), psi: 1.0 },
    ]
    expect shop.ann.send(
      Server.corrections.correct(number, Seen.of([some(1.2)]), typed, "A slip")
    ) fails e and e.message == "Those aren't this test's parts."
  })
}

test "nobody else can alter a reading, not even an admin" with scenarios, test_tabs {
  play(() => {
    (shop, bo) = (open_shop(), joined("bo"))
    number = shop.record(50, 1.2)
    for other in [copy bo, copy shop.olga, signed_in("admin")] {
      expect not other.open_tab("/tests/{number}").is_visible("Correct the readings")
      expect other.send(correcting(number, 1.2, 2.5)) fails e
        and e.message == "Only the technician who took a reading can correct it."
    }

    expect not bo.open_tab("/tests/{number}").is_visible("Withdraw")
    expect bo.send(withdrawing(number)) fails e and e.kind is :forbidden
    expect shop.verdict(number) is :failed
  })
}

test "a technician who has moved to the office can withdraw their old test, but not correct it"
    with scenarios, test_tabs {
  play(() => {
    (bo, bo_id) = invited("bo")
    shop = Shop { ..open_shop(), ann: bo }
    number = shop.record(50, 1.2)
    signed_in("admin").send(Server.people.set_role(bo_id, :office))
    expect bo.send(correcting(number, 1.2, each(2.5, 1.0))) fails e and e.kind is :forbidden
    expect not bo.open_tab("/tests/{number}").is_visible("Correct the readings")
    expect shop.verdict(number) is :failed
    bo.send(withdrawing(number))
  })
}

test "its technician or the office withdraws a test, which is then closed"
    with scenarios, test_tabs {
  play(() => {
    shop = open_shop()
    number = shop.record(50, 2.5)
    tab = each(shop.ann, shop.olga).open_tab("/tests/{number}")
    tab.click("Withdraw")
    tab.type("Reason", "Wrong valve")
    tab.click("Withdraw test")
    expect tab.is_visible("Withdrawn") and tab.has_text(css("main"), "“Wrong valve”")
    expect not tab.is_visible("Withdraw") and not tab.is_visible("Correct the readings")
    expect shop.ann.send(correcting(number, 2.5, 3.0)) fails e
      and e.message == "That test has been withdrawn."
    expect shop.olga.send(withdrawing(number)) fails e
      and e.message == "That test has been withdrawn."
  })
}

test "a blank or overlong reason gets a message, and withdraws no test or check"
    with scenarios, test_tabs {
  play(() => {
    shop = open_shop()
    (number, failure) = (shop.record(40, 2.5), fail_gauge(shop.olga, shop.gauge, 50, 0.5))
    (path, button) =
      each(("/tests/{number}", "Withdraw test"), ("/checks/{failure}", "Withdraw check"))
    tab = shop.olga.open_tab(path)
    tab.click("Withdraw")
    tab.type("Reason", each(" ".repeat(2), "x".repeat(201)))
    tab.click(button)
    expect tab.is_visible("Say why, in up to 200 characters.")
    expect shop.verdict(number) is :recalled
  })
}

test "a technician can't raise or withdraw a reading once its gauge has failed" with scenarios {
  play(() => {
    shop = open_shop()
    (close, clear) = (shop.record(40, 2.2), shop.record(41, 8.0))
    _ = fail_gauge(shop.olga, shop.gauge, 50, 0.5)
    expect shop.ann.send(correcting(close, 2.2, 3.0)) fails e
      and e.message.contains("can only be lowered")
    expect shop.ann.send(withdrawing(close)) fails e and e.message.contains("only the office")

    shop.ann.send(correcting(clear, 8.0, 2.3))
    shop.olga.send(withdrawing(close))
    expect shop.verdict(clear) is :recalled and shop.verdict(close) is :withdrawn
  })
}

test "an open correction doesn't blame the gauge when the test is withdrawn"
    with scenarios, test_tabs {
  play(() => {
    shop = open_shop()
    number = shop.record(40, 2.5)
    tab = shop.ann.open_tab("/tests/{number}")
    tab.click("Correct the readings")
    shop.olga.send(withdrawing(number))
    wait(3s)
    expect tab.has_text(css("main"), "olga withdrew this")
    expect not tab.has_text(css("form"), "Its gauge has failed")
  })
}

test "whatever happens while a correction is open, it says that the gauge failed just if it did"
    with scenarios, test_tabs {
  play(() => {
    (bo, bo_id) = invited("bo")
    shop = Shop { ..open_shop(), ann: bo }
    number = shop.record(40, 2.5)
    tab = bo.open_tab("/tests/{number}")
    tab.click("Correct the readings")

    has_failed = each(false, true)
    if each(false, true) {
      signed_in("admin").send(Server.people.set_role(bo_id, :office))
    }

    if each(false, true) { shop.olga.send(withdrawing(number)) }
    if has_failed { _ = fail_gauge(shop.olga, shop.gauge, 50, 0.3) }
    wait(3s)
    expect tab.has_text(css("form"), "Its gauge has failed") == has_failed
  })
}

test "of several corrections made at once from one reading, one is saved" with scenarios {
  play(() => {
    shop = open_shop()
    number = shop.record(50, 2.5)
    readings: List<Pressure> = [3.0, 4.0, 5.0]
    replies = tasks.map_index(3, i => shop.ann.post_call(correcting(number, 2.5, readings[i])))
    expect replies.count(reply => reply.status() == 200) == 1
    expect shop.ann.send(Server.valve_tests.report(number)).corrections.size == 1
    expect shop.olga.send(withdrawing(number)) fails e and e.code == "changed_elsewhere"
  })
}
