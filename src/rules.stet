// The condition of each rule in `State.rules`, in the same order. A rule has the same name here, in
// state.stet, in NOTES.md and in state.tests.
import time
import unicode
import server/private_rows
import server/saved_state { Tx }
import ../share/readings
import ./gauge_use
import ./late_passes
import ./locks
import ./paperwork
import ./records { Check, Test, Valve, Withdrawal }
import ./roles { Role }
import ./state { State }

// ## Who may do what

fn is_office(tx: Tx) -> Bool { tx.role >= Role.office.rank() }

// Reports are signed with these names.
pub fn office_sets_names(before: State, after: State, tx: Tx) -> Bool {
  after.names.all_changes(before.names, (_, _, _) => is_office(tx))
}

pub fn office_keeps_stock(before: State, after: State, tx: Tx) -> Bool {
  after.valves.all_changes(before.valves, (id, _, _) => is_office(tx) and after.valves.has(id))
    and after.gauges.all_changes(
      before.gauges,
      (id, _, _) => is_office(tx) and after.gauges.has(id),
    )
}

pub fn office_records_checks(before: State, after: State, tx: Tx) -> Bool {
  after.checks.all_changes(before.checks, (_, _, _) => is_office(tx))
}

pub fn new_tests_are_own(before: State, after: State, tx: Tx) -> Bool {
  after.tests.all_new_values(
    before.tests,
    test => test.technician_id,
    id => id == tx.user_id and tx.role != Role.office.rank(),
  )
}

// This goes by the role that someone has now, and not the one they had when they took a reading.
pub fn office_sets_no_reading(before: State, after: State, tx: Tx) -> Bool {
  after.tests.all_new_values(
    before.tests,
    test => (test.readings, test.corrections.size),
    _ => tx.role != Role.office.rank(),
  )
}

// All that the office can do to someone else's test is withdraw it.
pub fn altered_tests_are_own(before: State, after: State, tx: Tx) -> Bool {
  after.tests.all_changes(before.tests, (_, was, now) => {
    test = was else return true
    test.technician_id == tx.user_id or (is_office(tx) and is_only_withdrawn(test, now))
  })
}

// ## The record

// A name that's shared already may stay so. An admin who is added at start-up sets their own first
// name, which is never refused.
pub fn names_stay_apart(before: State, after: State, tx: Tx) -> Bool {
  after.names.all_changes(before.names, (id, was, now) => {
    key = unicode.name_key(now else return true)
    is_exempt = if was is some(name) { unicode.name_key(name) == key } else { id == tx.user_id }
    is_exempt
      or after.names.all()
        .to_list()
        .all(((holder, name)) => holder == id or unicode.name_key(name) != key)
  })
}

pub fn checks_are_kept(before: State, after: State) -> Bool {
  after.checks.all_changes(before.checks, (_, was, now) => is_check_kept(was, now))
}

// `before` is none for a row that's being added, and `after` for one that's being deleted.
pub fn is_check_kept(before: Check?, after: Check?) -> Bool {
  was = before else return true
  after is some(check)
    and check == Check { ..was, withdrawal: check.withdrawal }
    and (was.withdrawal is none or check == was)
}

pub fn tests_are_kept(before: State, after: State) -> Bool {
  after.tests.all_changes(before.tests, (_, was, now) => is_test_kept(was, now))
}

pub fn is_test_kept(before: Test?, after: Test?) -> Bool {
  was = before else return true
  was.withdrawal is none and (is_only_withdrawn(was, after) or is_only_corrected(was, after))
}

fn is_only_withdrawn(was: Test, after: Test?) -> Bool {
  after is some(test) and test == Test { ..was, withdrawal: test.withdrawal }
}

fn is_only_corrected(was: Test, after: Test?) -> Bool {
  test = after else return false
  latest = test.corrections.last() else return false
  is_noted =
    latest.was == was.readings and test.corrections[..test.corrections.size - 1] == was.corrections
  is_noted and match latest.old_gauge_id {
    some(old_gauge_id) => old_gauge_id == was.gauge_id
      and test == Test { ..was, gauge_id: test.gauge_id, corrections: test.corrections }
    none => test == Test { ..was, readings: test.readings, corrections: test.corrections }
      and readings.parts_of(test.readings) == readings.parts_of(was.readings)
      and not readings.are_blanked(was.readings, test.readings)
  }
}

pub fn records_are_signed(before: State, after: State, tx: Tx) -> Bool {
  after.checks.all_new_values(before.checks, check => check.recorder_id, id => id == tx.user_id)
    and after.checks.all_new_values(
      before.checks,
      check => check.withdrawal,
      it => is_by(it, tx.user_id),
    )
    and after.tests.all_new_values(
      before.tests,
      test => test.withdrawal,
      it => is_by(it, tx.user_id),
    )
}

fn is_by(withdrawal: Withdrawal?, user_id: Str) -> Bool {
  withdrawal is none or withdrawal?.by_id == user_id
}

// The numbers settle which of one day's records is the later, so a new one can't slip in earlier.
pub fn numbers_rise(before: State, after: State) -> Bool {
  (last, newest) = (before.last_number, after.last_number)
  last <= newest
    and after.checks.all_new_values(before.checks, check => check.number, it => last < it <= newest)
    and after.tests.all_new_values(before.tests, test => test.number, it => last < it <= newest)
}

// This looks only at a valve or a gauge that a test newly names, so an old test can still be
// corrected or withdrawn.
pub fn nothing_retired_is_used(before: State, after: State) -> Bool {
  after.tests.all_new_values(
    before.tests,
    test => test.valve_id,
    id => valve(after, id)?.is_retired == false,
  )
    and after.tests.all_new_values(
      before.tests,
      test => test.gauge_id,
      id => after.gauges.get(id)?.is_retired == false,
    )
}

// A rule can't know the server's time zone, so this goes by the one that's furthest ahead. The
// mutations use the office's own date.
pub fn days_have_come(before: State, after: State, now: Moment) -> Bool {
  latest = time.date(now + 14h)
  after.checks.all_new_values(before.checks, check => check.day, day => day <= latest)
    and after.tests.all_new_values(before.tests, test => test.day, day => day <= latest)
}

// ## Parts

pub fn parts_are_named_apart(before: State, after: State) -> Bool {
  after.valves.all_changes(before.valves, (id, _, _) => {
    readings.are_named_apart((valve(after, id) else return true).details.parts)
  })
}

pub fn parts_are_copied(before: State, after: State) -> Bool {
  after.tests.all_new_values(
    before.tests,
    test => (test.valve_id, readings.parts_of(test.readings)),
    ((id, parts)) => valve(after, id)?.details.parts == parts,
  )
}

fn valve(db: State, id: Str) -> Valve? {
  stored = try db.valves.get(id)
  copy try stored.read(private_rows.read_as(stored.owner))
}

// ## After a gauge fails

// Besides a new pass, this covers a failing reading that's corrected to one, and a pass whose gauge
// is corrected.
pub fn passes_had_fit_gauges(before: State, after: State) -> Bool {
  after.tests.all_new_values(
    before.tests,
    test => (test.gauge_id, test.day, not readings.pass(test.readings)),
    ((gauge_id, day, is_failing)) => {
      is_failing or not gauge_use.had_failed(gauge_id, after.checks.all().values(), day)
    },
  )
}

pub fn locks_hold(before: State, after: State, tx: Tx) -> Bool {
  after.tests.all_changes(before.tests, (_, old_test, new_test) => {
    (some(was), some(test)) = (old_test, new_test) else return true
    locks.lock(was, before.checks.all().values()) is :unlocked
      or (not readings.are_raised(was.readings, test.readings)
        and (is_office(tx) or test.withdrawal == was.withdrawal))
  })
}

// A withdrawn failure goes by this number to tell which tests it still locks.
pub fn withdrawals_are_placed(before: State, after: State) -> Bool {
  after.checks.all_new_values(
    before.checks,
    check => check.withdrawal,
    it => it is none or it?.last_number == before.last_number,
  )
}

pub fn paperwork_waits(before: State, after: State) -> Bool {
  after.tests.all_changes(before.tests, (_, old_test, new_test) => {
    (none, some(test)) = (old_test, new_test) else return true
    saved = before.tests.all_with_key(it => it.valve, test.valve_id).values()
    not paperwork.must_wait(test, saved, before.checks.all().values())
  })
}

pub fn no_move_frees_a_test(before: State, after: State) -> Bool {
  after.tests.all_changes(before.tests, (_, old_test, new_test) => {
    (some(was), some(test)) = (old_test, new_test) else return true
    test.gauge_id == was.gauge_id or not locks.is_freed(was, test, before.checks.all().values())
  })
}

pub fn no_move_rests_on_late_passes(before: State, after: State) -> Bool {
  after.tests.all_changes(before.tests, (_, old_test, new_test) => {
    (some(was), some(test)) = (old_test, new_test) else return true
    test.gauge_id == was.gauge_id
      or not is_resting(after, test.valve_id)
      or is_resting(before, test.valve_id)
  })
}

// Whether the valve rests on late passes, going by all that `db` holds.
pub fn is_resting(db: State, valve_id: Str) -> Bool {
  tests = db.tests.all_with_key(it => it.valve, valve_id).values()
  late_passes.rests_on_late_passes(valve_id, tests, db.checks.all().values())
}
