// What the server saves, and the rules that every change has to follow. Rows are held in memory,
// and each change is synced to a log on disk before the reply is sent.
import unicode
import server/members
import server/private_rows { Private }
import server/saved_state
import server/store
import ./records { Check, Gauge, Test, UserName, Valve }
import ./roles { Role }
import ./rules

pub data ValveIndexes { serial: store.Index<Text> }

pub ValveIndexes is store.Indexes<Text, Private<Valve>> {
  fn add_keys(edit self, _id: Text, valve: Private<Valve>) {
    @serial.add_unique(serial_key(valve.read_for_index(@serial).details.serial))
  }
}

pub data GaugeIndexes { serial: store.Index<Text> }

pub GaugeIndexes is store.Indexes<Text, Gauge> {
  fn add_keys(edit self, _id: Text, gauge: Gauge) {
    @serial.add_unique(serial_key(gauge.details.serial))
  }
}

pub data TestIndexes { valve: store.Index<Text>, technician: store.Index<Text> }

pub TestIndexes is store.Indexes<Int, Test> {
  fn add_keys(edit self, _number: Int, test: Test) {
    @valve.add(test.valve_id)
    @technician.add(test.technician_id)
  }
}

// Serial numbers that differ only in their capitals, or in spaces at their ends, are the same.
pub fn serial_key(serial: Str) -> Text { unicode.name_key(serial) }

const company = "company"

// A valve has a customer's address and phone number, so it's private to the company's own people.
pub fn for_company(take valve: Valve) -> Private<Valve> { Private(company, valve) }

pub type State {
  // By user id. Show these to others, and not email addresses.
  pub names: store.Table<Text, UserName> = store.Table(),
  pub valves: store.Table<Text, Private<Valve>, store.InMemory, ValveIndexes> = store.Table(),
  pub gauges: store.Table<Text, Gauge, store.InMemory, GaugeIndexes> = store.Table(),
  pub checks: store.Table<Int, Check> = store.Table(),                             // by number
  pub tests: store.Table<Int, Test, store.InMemory, TestIndexes> = store.Table(),  // by number
  pub readonly last_number: Int = 0,
}

pub State is store.Tables

// Returns the number for a new test or check.
pub fn State.take_number(edit self) -> Int {
  @last_number += 1
  @last_number
}

pub const database = saved_state.Database<State>.new()

// Users sign in with an email address that they've shown is theirs. Their session is in a cookie.
pub const store_options: saved_state.Options = saved_state.Options {
  members: members.Options {
    token_transport: :cookie,
    names: :confirmed_emails,
    top_role: Role.admin.rank(),  // so that an admin who leaves can be removed by another
  },
}

pub State is saved_state.Stored {
  keeps_members = true
  keeps_jobs = true
  staff_role = Role.office.rank()  // The lowest rank for an export that takes `Staff`.

  // This runs after every change, and nothing is saved if a rule is broken. The rules are grouped
  // as in NOTES.md. Each one's condition is the function of its name in rules.stet, and state.tests
  // breaks it on purpose. A `proved require` proves it for every mutation, but only from this
  // function, so the groups can't move to helpers.
  fn rules(before: State, after: State, edit tx: saved_state.Tx) {
    // A new table won't compile until it's listed here, as a reminder to give it rules.
    State { names: _, valves: _, gauges: _, checks: _, tests: _, last_number: _ } = after

    // ## Who may do what

    office_sets_names =
      tx.keeps_rule("only the office sets a name", rules.office_sets_names(before, after, tx))
    proved require office_sets_names

    office_keeps_stock = tx.keeps_rule(
      "only the office adds or edits a valve or a gauge, and nobody deletes one",
      rules.office_keeps_stock(before, after, tx),
    )
    proved require office_keeps_stock

    office_records_checks = tx.keeps_rule(
      "only the office records gauge checks",
      rules.office_records_checks(before, after, tx),
    )
    proved require office_records_checks

    new_tests_are_own = tx.keeps_rule(
      "a test is recorded by its own technician",
      rules.new_tests_are_own(before, after, tx),
    )
    proved require new_tests_are_own

    office_sets_no_reading =
      tx.keeps_rule("the office sets no reading", rules.office_sets_no_reading(before, after, tx))
    proved require office_sets_no_reading

    altered_tests_are_own = tx.keeps_rule(
      "nobody alters another's reading",
      rules.altered_tests_are_own(before, after, tx),
    )
    proved require altered_tests_are_own

    // ## The record

    names_stay_apart =
      tx.keeps_rule("nobody is given another's name", rules.names_stay_apart(before, after, tx))
    proved require names_stay_apart

    checks_are_kept = tx.keeps_rule(
      "a check can be withdrawn, but not deleted or rewritten",
      rules.checks_are_kept(before, after),
    )
    proved require checks_are_kept

    tests_are_kept = tx.keeps_rule(
      "a test isn't deleted, and keeps its earlier readings and gauges",
      rules.tests_are_kept(before, after),
    )
    proved require tests_are_kept

    records_are_signed = tx.keeps_rule(
      "a check or a withdrawal names whoever made it",
      rules.records_are_signed(before, after, tx),
    )
    proved require records_are_signed

    numbers_rise =
      tx.keeps_rule("records are numbered in the order of entry", rules.numbers_rise(before, after))
    proved require numbers_rise

    nothing_retired_is_used = tx.keeps_rule(
      "a retired valve or gauge takes no new tests",
      rules.nothing_retired_is_used(before, after),
    )
    proved require nothing_retired_is_used

    tx.guard_rule("nothing is dated in the future", rules.days_have_come(before, after, tx.now))

    // ## Parts

    parts_are_named_apart = tx.keeps_rule(
      "no two of a valve's parts share a name",
      rules.parts_are_named_apart(before, after),
    )
    proved require parts_are_named_apart

    parts_are_copied = tx.keeps_rule(
      "a test is held to its valve's parts and their minimums",
      rules.parts_are_copied(before, after),
    )
    proved require parts_are_copied

    // ## After a gauge fails

    passes_had_fit_gauges = tx.keeps_rule(
      "a gauge that has failed passes no valve",
      rules.passes_had_fit_gauges(before, after),
    )
    proved require passes_had_fit_gauges

    locks_hold = tx.keeps_rule(
      "a locked reading isn't raised or filled in, and only the office withdraws it",
      rules.locks_hold(before, after, tx),
    )
    proved require locks_hold

    withdrawals_are_placed = tx.keeps_rule(
      "a check's withdrawal says which records came before it",
      rules.withdrawals_are_placed(before, after),
    )
    proved require withdrawals_are_placed

    paperwork_waits = tx.keeps_rule(
      "a pass that a later day's failure reexamines clears no recalled or failed valve",
      rules.paperwork_waits(before, after),
    )
    proved require paperwork_waits

    no_move_frees_a_test = tx.keeps_rule(
      "correcting its gauge unlocks no test, and restores no recalled pass",
      rules.no_move_frees_a_test(before, after),
    )
    proved require no_move_frees_a_test

    no_move_rests_on_late_passes = tx.keeps_rule(
      "no correction of a gauge brings a valve to rest on late passes",
      rules.no_move_rests_on_late_passes(before, after),
    )
    proved require no_move_rests_on_late_passes
  }

  // These also run on all of the saved rows when a new release starts.
  fn invariants(before: State, after: State, edit guards: saved_state.Checks) {
    State { valves, gauges, checks, tests, last_number, .. } = after

    has_gauge = checks.all_new_values(before.checks, check => check.gauge_id, id => gauges.has(id))
      and tests.all_new_values(before.tests, test => test.gauge_id, id => gauges.has(id))
    has_valve = tests.all_new_values(before.tests, test => test.valve_id, id => valves.has(id))
    guards.guard_rule("a record's gauge and valve exist", has_gauge and has_valve)

    is_numbered = checks.all_changes(before.checks, (number, _, check) => check?.number == number)
      and tests.all_changes(before.tests, (number, _, test) => test?.number == number)
    guards.guard_rule("a record is saved under its own number", is_numbered)

    is_taken = checks.all_changes(before.checks, (number, _, _) => number <= last_number)
      and tests.all_changes(before.tests, (number, _, _) => number <= last_number)
    guards.guard_rule("a record's number has been taken", is_taken)
  }
}
