// The longer conditions of the rules in state.stet.
import time
import server/private_rows { Reader }
import ./records { Check }
import ./state { State }
import ./verdicts

// `before` is none for a row that's being added, and `after` for one that's being deleted.
pub fn is_check_kept(before: Check?, after: Check?) -> Bool {
  was = before else return true
  after is some(check)
    and check == Check { ..was, withdrawal: check.withdrawal }
    and (was.withdrawal is none or check == was)
}

// A rule can't know the server's time zone, so this goes by the one that's furthest ahead. The
// mutations use the office's own date.
pub fn days_have_come(before: State, after: State, now: Moment) -> Bool {
  latest = time.date(now + 14h)
  after.checks.all_new_values(before.checks, check => check.day, day => day <= latest)
    and after.tests.all_new_values(before.tests, test => test.day, day => day <= latest)
}

pub fn gauges_were_fit(before: State, after: State) -> Bool {
  after.tests.all_new_values(
    before.tests,
    test => (test.gauge_id, test.day),
    ((gauge_id, day)) => {
      not verdicts.had_failed(gauge_id, after.checks.all().values(), day)
    },
  )
}

pub fn minimums_are_copied(before: State, after: State, reader: Reader) -> Bool {
  after.tests.all_new_values(
    before.tests,
    test => (test.valve_id, test.minimum),
    ((id, minimum)) => {
      after.valves.get(id) is some(valve) and valve.read(reader)?.details.minimum == minimum
    },
  )
}
