// What the server saves, and the rules that every change has to follow. Rows are held in memory,
// and each change is synced to a log on disk before the reply is sent.
import unicode
import server/members
import server/private_rows { Private }
import server/saved_state
import server/store
import ./records { Check, Gauge, Test, UserName, Valve }
import ./roles { Role }
import ./rules

pub data ValveIndexes { serial: store.Index<Text> }

pub ValveIndexes is store.Indexes<Text, Private<Valve>> {
  fn add_keys(edit self, _id: Text, valve: Private<Valve>) {
    @serial.add_unique(serial_key(valve.read_for_index(@serial).details.serial))
  }
}

pub data GaugeIndexes { serial: store.Index<Text> }

pub GaugeIndexes is store.Indexes<Text, Gauge> {
  fn add_keys(edit self, _id: Text, gauge: Gauge) {
    @serial.add_unique(serial_key(gauge.details.serial))
  }
}

pub data TestIndexes { valve: store.Index<Text>, technician: store.Index<Text> }

pub TestIndexes is store.Indexes<Int, Test> {
  fn add_keys(edit self, _number: Int, test: Test) {
    @valve.add(test.valve_id)
    @technician.add(test.technician_id)
  }
}

// Serial numbers that differ only in their capitals, or in spaces at their ends, are the same.
pub fn serial_key(serial: Str) -> Text { unicode.name_key(serial) }

const company = "company"

// A valve has a customer's address and phone number, so it's private to the company's own people.
pub fn for_company(take valve: Valve) -> Private<Valve> { Private(company, valve) }

pub type State {
  // By user id. Show these to others, and not email addresses.
  pub names: store.Table<Text, UserName> = store.Table(),
  pub valves: store.Table<Text, Private<Valve>, store.InMemory, ValveIndexes> = store.Table(),
  pub gauges: store.Table<Text, Gauge, store.InMemory, GaugeIndexes> = store.Table(),
  pub checks: store.Table<Int, Check> = store.Table(),                             // by number
  pub tests: store.Table<Int, Test, store.InMemory, TestIndexes> = store.Table(),  // by number
  pub readonly last_number: Int = 0,
}

pub State is store.Tables

// Returns the number for a new test or check.
pub fn State.take_number(edit self) -> Int {
  @last_number += 1
  @last_number
}

pub const database = saved_state.Database<State>.new()

// Users sign in with an email address that they've shown is theirs. Their session is in a cookie.
pub const store_options: saved_state.Options = saved_state.Options {
  members: members.Options {
    token_transport: :cookie,
    names: :confirmed_emails,
    top_role: Role.admin.rank(),  // so that an admin who leaves can be removed by another
  },
}

pub State is saved_state.Stored {
  keeps_members = true
  keeps_jobs = true
  staff_role = Role.office.rank()  // The lowest rank for an export that takes `Staff`.

  // This runs after every change, and nothing is saved if a rule is broken. A rule that's followed
  // by `proved require` is also proved for every mutation. state.tests breaks each on purpose.
  fn rules(before: State, after: State, edit tx: saved_state.Tx) {
    State { names, valves, gauges, checks, tests, last_number: _ } = after
    is_office = tx.role >= Role.office.rank()

    // Reports are signed with these names.
    office_keeps_names = names.all_changes(before.names, (_, _, _) => is_office)
    kept_names = tx.keeps_rule("only the office sets a name", office_keeps_names)
    proved require kept_names

    kept_apart = tx.keeps_rule(
      "nobody is given another's name",
      rules.names_stay_apart(before, after, tx.user_id),
    )
    proved require kept_apart

    office_keeps_stock = valves.all_changes(
      before.valves,
      (id, _, _) => is_office and valves.has(id),
    ) and gauges.all_changes(before.gauges, (id, _, _) => is_office and gauges.has(id))
    kept_stock = tx.keeps_rule(
      "only the office adds or edits a valve or a gauge, and nobody deletes one",
      office_keeps_stock,
    )
    proved require kept_stock

    office_keeps_checks = checks.all_changes(before.checks, (_, _, _) => is_office)
    kept_checks = tx.keeps_rule("only the office records gauge checks", office_keeps_checks)
    proved require kept_checks

    checks_stay = checks.all_changes(before.checks, (_, was, now) => rules.is_check_kept(was, now))
    kept_old_checks =
      tx.keeps_rule("a check can be withdrawn, but not deleted or rewritten", checks_stay)
    proved require kept_old_checks

    in_own_name = tests.all_new_values(
      before.tests,
      test => test.technician_id,
      id => id == tx.user_id and tx.role != Role.office.rank(),
    )
    kept_own_name = tx.keeps_rule("a test is recorded by its own technician", in_own_name)
    proved require kept_own_name

    // This goes by the role that someone has now, and not the one they had when they took a
    // reading.
    may_set_readings = tests.all_new_values(
      before.tests,
      test => (test.readings, test.corrections.size),
      _ => tx.role != Role.office.rank(),
    )
    kept_from_office = tx.keeps_rule("the office sets no reading", may_set_readings)
    proved require kept_from_office

    // All that the office can do to someone else's test is withdraw it.
    own_readings = tests.all_changes(before.tests, (_, was, now) => {
      test = was else return true
      test.technician_id == tx.user_id or (is_office and rules.is_only_withdrawn(test, now))
    })

    kept_readings = tx.keeps_rule("nobody alters another's reading", own_readings)
    proved require kept_readings

    tests_stay = tests.all_changes(before.tests, (_, was, now) => rules.is_test_kept(was, now))
    kept_old_tests =
      tx.keeps_rule("a test isn't deleted, and keeps its earlier readings and gauges", tests_stay)
    proved require kept_old_tests

    kept_signed = tx.keeps_rule(
      "a check or a withdrawal names whoever made it",
      rules.are_signed(before, after, tx.user_id),
    )
    proved require kept_signed

    kept_order =
      tx.keeps_rule("records are numbered in the order of entry", rules.numbers_rise(before, after))
    proved require kept_order

    kept_placed = tx.keeps_rule(
      "a check's withdrawal says which records came before it",
      rules.withdrawals_are_placed(before, after),
    )
    proved require kept_placed

    not_dodged = rules.recalls_are_not_dodged(before, after, is_office)
    kept_recalls = tx.keeps_rule(
      "a locked reading isn't raised or filled in, and only the office withdraws it",
      not_dodged,
    )
    proved require kept_recalls

    kept_held = tx.keeps_rule(
      "correcting its gauge unlocks no test, and restores no recalled pass",
      rules.new_gauges_free_no_test(before, after),
    )
    proved require kept_held

    kept_waiting = tx.keeps_rule(
      "a pass that a later day's failure reexamines clears no recalled or failed valve",
      rules.paperwork_waits(before, after),
    )
    proved require kept_waiting

    kept_unskipped = tx.keeps_rule(
      "no correction of a gauge brings a valve to rest on late passes",
      rules.no_move_rests_on_late_passes(before, after),
    )
    proved require kept_unskipped

    kept_fit = tx.keeps_rule(
      "a gauge that has failed passes no valve",
      rules.passes_had_fit_gauges(before, after),
    )
    proved require kept_fit

    in_service = rules.nothing_retired_is_used(before, after)
    kept_in_service = tx.keeps_rule("a retired valve or gauge takes no new tests", in_service)
    proved require kept_in_service

    has_parts = rules.parts_are_copied(before, after)
    kept_parts = tx.keeps_rule("a test is held to its valve's parts and their minimums", has_parts)
    proved require kept_parts

    named_apart = rules.parts_are_named_apart(before, after)
    kept_part_names = tx.keeps_rule("no two of a valve's parts share a name", named_apart)
    proved require kept_part_names

    tx.guard_rule("nothing is dated in the future", rules.days_have_come(before, after, tx.now))
  }

  // These also run on all of the saved rows when a new release starts.
  fn invariants(before: State, after: State, edit guards: saved_state.Checks) {
    State { valves, gauges, checks, tests, last_number, .. } = after

    has_gauge = checks.all_new_values(before.checks, check => check.gauge_id, id => gauges.has(id))
      and tests.all_new_values(before.tests, test => test.gauge_id, id => gauges.has(id))
    has_valve = tests.all_new_values(before.tests, test => test.valve_id, id => valves.has(id))
    guards.guard_rule("a record's gauge and valve exist", has_gauge and has_valve)

    is_numbered = checks.all_changes(before.checks, (number, _, check) => check?.number == number)
      and tests.all_changes(before.tests, (number, _, test) => test?.number == number)
    guards.guard_rule("a record is saved under its own number", is_numbered)

    is_taken = checks.all_changes(before.checks, (number, _, _) => number <= last_number)
      and tests.all_changes(before.tests, (number, _, _) => number <= last_number)
    guards.guard_rule("a record's number has been taken", is_taken)
  }
}
