// Where each valve stands, and which need retesting. Only a valve's latest test decides that.
import time { Date }
import ../share/pressure { Pressure }
import ../share/readings { Part }
import ../share/results { Status }
import ./calendar
import ./records { Check, Test }
import ./verdicts

// Whether `test` is the last word on its valve.
pub spec fn is_latest(test: Test, tests: [Test]) -> Bool {
  tests.has(test) and test.withdrawal is none and every other in tests {
    if other.valve_id == test.valve_id and other.withdrawal is none {
      other.day < test.day or (other.day == test.day and other.number <= test.number)
    }
  }
}

// Each valve's latest test that hasn't been withdrawn, by the valve's id.
pub fn latest_tests(tests: [Test]) -> Map<Text, Test> {
  claim every valve_id, test in result { test.valve_id == valve_id and is_latest(test, tests) }
  claim every test in tests { test.withdrawal is not none or result.has(test.valve_id) }

  var latest = Map<Text, Test>()
  for test in tests {
    if test.withdrawal is not none { continue }
    if latest.get(test.valve_id) is some(known) and known.place() >= test.place() { continue }
    latest[test.valve_id] = test
  }

  latest
}

// The recalled passes that are still the last word on their valves, leaving out the retired valves.
pub fn retest_list(tests: [Test], checks: [Check], retired: Set<Text>) -> List<Test> {
  // Each valve is on the list once.
  claim every i in 0..result.size {
    every j in 0..i { result[i].valve_id != result[j].valve_id }
  }

  // Nobody is sent to a valve that doesn't need it.
  claim every test in result {
    is_latest(test, tests)
      and latest_tests(tests).get(test.valve_id) == test
      and verdicts.verdict(test, checks) is :recalled
      and not retired.has(test.valve_id)
  }

  // No valve that needs it is left off.
  claim every valve_id, test in latest_tests(tests) {
    if verdicts.verdict(test, checks) is :recalled and not retired.has(valve_id) {
      result.has(test)
    }
  }

  latest = latest_tests(tests)
  var list = List<Test>()
  for valve_id, test in latest {
    invariant every listed in list { not _rest.has(listed.valve_id) }

    if verdicts.verdict(test, checks) is :recalled and not retired.has(valve_id) { list.push(test) }
  }

  list
}

// How many valves leave the retest list when the checks go from `before` to `after`.
pub fn count_leaving(tests: [Test], before: [Check], after: [Check], retired: Set<Text>) -> Int {
  spec listed_after = retest_list(tests, after, retired)

  claim result == retest_list(tests, before, retired)
    .count(test => not listed_after.any(it => it.valve_id == test.valve_id))

  staying = Set.of(retest_list(tests, after, retired).map(test => test.valve_id))
  retest_list(tests, before, retired).count(test => not staying.has(test.valve_id))
}

// The status of a valve that's in service.
pub fn status(latest: Test?, checks: [Check], today: Date) -> Status {
  claim (result is :untested) == (latest is none or latest?.withdrawal is not none)
  claim if latest is some(test) {
    spec verdict = verdicts.verdict(test, checks)
    (result is :retest) == (verdict is :recalled) and (result is :failed) == (verdict is :failed)
  }

  // A pass that counts is good for a year, and is due soon for the last 30 days of that.
  claim if latest is some(test) and verdicts.verdict(test, checks) is :passed | :stands {
    spec days_left = calendar.year_after(test.day).day_number() - today.day_number()
    (result is :in_date) == (days_left > 30)
      and (result is :due_soon) == (0 <= days_left <= 30)
      and (result is :overdue) == (days_left < 0)
  }

  // A valve is shown as safe just when its pass counts, and is no more than a year old.
  claim (result is :in_date | :due_soon)
    == (latest is some(test)
      and verdicts.verdict(test, checks) is :passed | :stands
      and today <= calendar.year_after(test.day))

  test = latest else return :untested
  match verdicts.verdict(test, checks) {
    :withdrawn => :untested
    :failed => :failed
    :recalled => :retest
    :passed | :stands => match calendar.timing(calendar.year_after(test.day), today) {
      :in_date => :in_date
      :due_soon => :due_soon
      :overdue => :overdue
    }
  }
}

// One of a valve's parts today that its latest pass doesn't vouch for. `psi` is what that test read
// there, which is none if it lacks the part.
pub data Gap { part: Part, psi: Pressure? }

pub fn gaps(parts: [Part], latest: Test?, checks: [Check]) -> List<Gap> {
  claim if latest is some(test) and verdicts.verdict(test, checks) is :passed | :stands {
    every part in parts {
      spec is_met = any it in test.readings {
        part.is_named(it.part.name) and it.psi is some(psi) and psi >= part.minimum
      }

      is_met == not any gap in result { gap.part == part }
    }
  } else {
    result.is_empty()
  }

  test = latest else return []
  if verdicts.verdict(test, checks) is not :passed | :stands { return [] }
  parts
    .filter(
      part => not test.readings.any(
        it => part.is_named(it.part.name)
          and it.psi is some(psi)
          and pressure.passes(psi, part.minimum)
      )
    )
    .map(part => Gap {
      part,
      psi: test.readings.first_where(it => part.is_named(it.part.name))?.psi,
    })
}

// Whether the valve's latest test is a recalled pass or a failed test.
pub fn is_recalled_or_failed(valve_id: Str, tests: [Test], checks: [Check]) -> Bool {
  latest_tests(tests).get(valve_id) is some(latest)
    and verdicts.verdict(latest, checks) is :recalled | :failed
}

// ## The harm that must never happen

// The retest list takes nothing from a valve but whether it's retired, so no edit of its parts can
// take it off.
pub proof fn only_retiring_a_valve_unlists_it(
  tests: [Test],
  checks: [Check],
  before: Set<Text>,
  after: Set<Text>,
) {
  claim every test in retest_list(tests, checks, before) {
    if latest_tests(tests) returns _ and retest_list(tests, checks, after) returns listed {
      after.has(test.valve_id) or listed.has(test)
    }
  }
}
