// No test is withdrawn over a correction that whoever withdraws it hasn't been shown.
import tasks
import test_tabs { BrowserTab, css }
import server/scenarios { wait }
import ./main { play }
import ./testing/office { Office, after_july, july_pass }
import ./testing/requests { correcting, correcting_gauge, withdrawing }

fn open_withdrawal(office: Office) -> BrowserTab {
  tab = office.olga.open_tab("/tests/{july_pass}")
  tab.click("Withdraw")
  tab.type("Reason", "Wrong gauge")
  tab
}

fn expect_to_be_stopped(office: Office, tab: BrowserTab) {
  tab.click("Withdraw test")
  expect office.status(office.a) is :in_date
  expect tab.has_text(css("form"), "has changed since you opened it")
  wait(5s)  // By now the page has heard of the change.
}

fn expect_to_withdraw(office: Office, tab: BrowserTab) {
  tab.click("Withdraw test")
  expect office.report(july_pass).withdrawal?.reason == "Wrong gauge"
  expect office.status(office.a) is :untested
}

test "a withdrawal is stopped once if the gauge has been corrected, even to what it was"
    with scenarios, test_tabs {
  play(() => {
    office = after_july()
    tab = open_withdrawal(office)
    office.ann.send(correcting_gauge(july_pass, office.h))
    if each(false, true) {
      office.ann.send(correcting_gauge(july_pass, office.g, seen: 1))
    }

    wait(each(0s, 5s))
    expect_to_be_stopped(office, tab)
    expect tab.has_text(css(".corrections"), "Gauge: G → H")
    expect_to_withdraw(office, tab)
  })
}

test "a technician's own corrections on that screen don't stop their withdrawal"
    with scenarios, test_tabs {
  play(() => {
    office = after_july()
    tab = office.ann.open_tab("/tests/{july_pass}")
    for (button, field, value) in [
      ("Correct the gauge", "Gauge", "H"),
      ("Correct the readings", "Reading (psi)", "5.4"),
    ] {
      tab.click(button)
      tab.type(field, value)
      tab.type("Reason", "A slip")
      tab.click("Save correction")
      wait(5s)
    }

    expect office.report(july_pass).corrections.size == 2
    tab.click("Withdraw")
    tab.type("Reason", "Wrong gauge")
    expect_to_withdraw(office, tab)
  })
}

test "of a withdrawal and a gauge's correction that are sent at once, one is saved" with scenarios {
  play(() => {
    office = after_july()
    var sent = [
      (copy office.olga, withdrawing(july_pass)),
      (copy office.ann, correcting_gauge(july_pass, office.h)),
    ]
    if each(false, true) { sent.reverse() }
    replies = tasks.map_index(2, i => sent[i].0.post_call(sent[i].1))
    expect replies.count(it => it.status() == 200) == 1
    report = office.report(july_pass)
    expect report.corrections.is_empty() == (report.withdrawal is not none)
  })
}

// A correction of either kind undoes the last of its kind, so a test often ends as it began.
type Step = correct_reading | correct_gauge | catch_up | press

test "a press withdraws a test just if nothing was corrected since the last press"
    with scenarios, test_tabs {
  set_time_limit(5m)
  play(() => {
    office = after_july()
    tab = open_withdrawal(office)
    var moves = 0, is_shown = true
    for step in [each(Step.correct_reading, :correct_gauge), each(Step.all), each(Step.all)] {
      match step {
        :correct_reading => {
          psi = office.report(july_pass).test.reading
          office.ann.send(correcting(july_pass, psi, if psi == 5.2 { 5.4 } else { 5.2 }))
          is_shown = false
        }
        :correct_gauge => {
          office.ann.send(
            correcting_gauge(
              july_pass,
              if moves % 2 == 0 { office.h } else { office.g },
              seen: moves,
            )
          )
          moves += 1
          is_shown = false
        }
        :catch_up => wait(5s)
        :press => if not is_shown {
          expect_to_be_stopped(office, tab)
          is_shown = true
        }
      }
    }

    if not is_shown { expect_to_be_stopped(office, tab) }
    expect_to_withdraw(office, tab)
  })
}
