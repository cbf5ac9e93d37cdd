// These tests break each rule in `State.rules` on purpose, under a heading with its name. The
// mutations never do, so nothing else would notice if a rule were weakened or removed.
import ../share/pressure { Pressure }
import ../share/readings { Part, Readings, usual }
import ./records { Correction, GaugeDetails, ValveDetails, Withdrawal }
import ./testing/samples { day, details_of, failed_on, good_on, only_reading, test_on, withdrawn }

// Ann and Bo are technicians, Olga is in the office, and Ada is an admin.
table role_of(user_id: Str) -> Role {
  "olga" => :office
  "ada"  => :admin
  else   => :technician
}

fn sample_valve(serial: Str) -> Private<Valve> {
  for_company(Valve { details: details_of(serial, 2.0) })
}

fn sample_gauge(serial: Str) -> Gauge { Gauge { details: GaugeDetails { serial } } }

// Ann's other test, number 1, was made with gauge "g", which has failed since.
fn sound_test() -> Test { Test { ..test_on(10, 2.2, number: 3), gauge_id: "sound" } }

// This test's valve and gauge have both been retired since.
fn retired_test() -> Test {
  Test { ..test_on(10, 2.2, number: 4), valve_id: "retired", gauge_id: "retired" }
}

fn sample_state() -> State {
  var sample = State { last_number: 5 }
  sample.names.insert("ann", "Ann")
  sample.valves.insert("v", sample_valve("V-1"))
  sample.gauges.insert("g", sample_gauge("G-1"))
  sample.gauges.insert("sound", sample_gauge("G-9"))
  sample.gauges.insert("spare", sample_gauge("G-7"))
  sample.valves.insert("retired", for_company(Valve {
    details: details_of("V-8", 2.0),
    is_retired: true,
  }))

  sample.gauges.insert("retired", Gauge { ..sample_gauge("G-8"), is_retired: true })
  sample.checks.insert(2, failed_on(20, 0.5))
  sample.tests.insert(1, test_on(10, 2.2, number: 1))
  sample.tests.insert(3, sound_test())
  sample.tests.insert(4, retired_test())
  sample
}

fn withdrawn_by(user_id: Str) -> Withdrawal {
  Withdrawal { ..withdrawn, by_id: user_id, last_number: 5 }
}

// Returns whether the rules let `user_id` make this edit to the sample.
fn is_allowed(user_id: Str, make_edit: fn(edit State)) -> Bool {
  is_allowed_as(role_of(user_id), user_id, make_edit)
}

fn is_allowed_as(role: Role, user_id: Str, make_edit: fn(edit State)) -> Bool {
  is_allowed_from(sample_state(), role, user_id, make_edit)
}

fn is_allowed_from(before: State, role: Role, user_id: Str, make_edit: fn(edit State)) -> Bool {
  var after = copy before
  var tx = saved_state.fake_tx(user_id, day(60).start_of_day(), role.rank())
  after.last_number = 99  // so that the edit may use any number from 6 to this
  make_edit(edit after)
  saved_state.run_rules(before, after, edit tx)
  tx.broken_rule is none
}

fn may_save(user_id: Str, test: Test) -> Bool {
  is_allowed(user_id, current => current.tests.put(test.number, test))
}

fn may_withdraw(user_id: Str, test: Test) -> Bool {
  may_save(user_id, Test { ..test, withdrawal: withdrawn_by(user_id) })
}

fn corrected(test: Test, reading: Pressure) -> Test { corrected_to(test, only_reading(reading)) }

fn corrected_to(test: Test, readings: Readings) -> Test {
  Test {
    ..test,
    readings,
    corrections: [Correction { was: test.readings, reason: "A slip", at: Moment.epoch() }],
  }
}

// Whether Ann may correct a test that read 4.00, 1.50 and a blank.
fn may_correct(gauge_id: Str, readings: Readings) -> Bool {
  var before = sample_state()
  test = Test { ..test_on(10, 2.2, number: 5), gauge_id, readings: usual([4.0, 1.5, none]) }
  before.tests.insert(5, test)
  is_allowed_from(before, :technician, "ann", it => it.tests.put(5, corrected_to(test, readings)))
}

fn moved(test: Test, gauge_id: Str) -> Test {
  correction = Correction {
    was: test.readings,
    reason: "Borrowed",
    at: Moment.epoch(),
    old_gauge_id: test.gauge_id,
  }

  Test { ..test, gauge_id, corrections: test.corrections + [correction] }
}

// ## office_sets_names

test "only the office sets a name, even a technician's own" {
  user_id = each("olga", "ada", "ann", "bo")
  is_office = user_id == "olga" or user_id == "ada"
  expect is_allowed(user_id, current => current.names.put("ann", "Ann Lee")) == is_office
  expect is_allowed(user_id, current => current.names.put("bo", "Bo")) == is_office
  expect is_allowed(user_id, current => current.names.remove("ann")) == is_office
}

// ## office_keeps_stock

test "only the office adds or edits a gauge" {
  (id, gauge) = (each("g", "new"), sample_gauge("G-2"))
  expect is_allowed(each("olga", "ada"), current => current.gauges.put(id, gauge))
  expect not is_allowed("ann", current => current.gauges.put(id, gauge))
}

test "only the office adds or edits a valve" {
  (id, valve) = (each("v", "new"), sample_valve("V-2"))
  expect is_allowed(each("olga", "ada"), current => current.valves.put(id, valve))
  expect not is_allowed("ann", current => current.valves.put(id, valve))
}

test "nobody deletes a valve or a gauge" {
  expect not is_allowed("ada", current => current.valves.remove("v"))
  expect not is_allowed("ada", current => current.gauges.remove("g"))
}

// ## office_records_checks

test "only the office records gauge checks" {
  check = Check { ..good_on(1, number: 9), recorder_id: each("olga", "ada", "ann") }
  expect is_allowed(check.recorder_id, current => current.checks.put(9, check))
    == (check.recorder_id != "ann")
}

// ## new_tests_are_own

test "a test is recorded by its own technician" {
  anns = test_on(15, 3.0)
  expect may_save("ann", anns) and not may_save(each("bo", "olga", "ada"), anns)
  expect may_save("ada", Test { ..anns, technician_id: "ada" })
  expect not may_save("olga", Test { ..anns, technician_id: "olga" })
}

// ## office_sets_no_reading

test "the office sets no reading, even one that they took in an earlier role" {
  (role, test) = (each(Role.technician, :office, :admin), corrected(sound_test(), each(3.0, 1.0)))
  expect is_allowed_as(role, "ann", current => current.tests.put(3, test)) == (role is not :office)

  withdrawn_test = Test { ..sound_test(), withdrawal: withdrawn_by("ann") }
  expect is_allowed_as(role, "ann", current => current.tests.put(3, withdrawn_test))
}

test "only its technician corrects a test's gauge, and not once they're in the office" {
  test = moved(sound_test(), "spare")
  expect may_save("ann", test) and not may_save(each("bo", "olga", "ada"), test)
  expect not is_allowed_as(:office, "ann", current => current.tests.put(3, test))
}

// ## altered_tests_are_own

test "nobody alters another's reading" {
  expect may_save("ann", corrected(sound_test(), 3.0))
  expect not may_save(each("bo", "olga", "ada"), corrected(sound_test(), 3.0))
  expect not may_save("bo", Test { ..sound_test(), technician_id: "bo" })
  expect not may_withdraw(each("olga", "ada"), Test { ..sound_test(), readings: only_reading(3.0) })

  expect may_withdraw(each("ann", "olga"), sound_test()) and not may_withdraw("bo", sound_test())
}

// ## names_stay_apart

test "nobody is given another's name, apart from an admin who is added at start-up" {
  expect not is_allowed(each("olga", "ada"), current => current.names.put("bo", " ANN "))
  expect is_allowed("ada", current => current.names.put("ada", "Ann"))
}

test "a name that's shared already stays, and blocks nothing else" {
  var before = sample_state()
  before.names.insert("second", "ann")
  before.names.insert("olga", "Olga")
  name: UserName = each("ANN", "Ann B")
  id = each("ann", "second", "olga", "new")
  is_fair = name == "Ann B" or id == "ann" or id == "second"
  expect is_allowed_from(before, :office, "olga", current => current.names.put(id, name)) == is_fair
}

// ## checks_are_kept

test "a check can be withdrawn, but not deleted or rewritten" {
  withdrawn_check = Check { ..failed_on(20, 0.5), withdrawal: withdrawn_by("olga") }
  expect is_allowed("olga", current => current.checks.put(2, withdrawn_check))
  anns_withdrawal = Check { ..withdrawn_check, withdrawal: withdrawn_by("ann") }
  expect not is_allowed("ann", current => current.checks.put(2, anns_withdrawal))
  expect not is_allowed("olga", current => current.checks.put(2, failed_on(20, 0.1)))
  expect not is_allowed("olga", current => current.checks.remove(2))
  expect not rules.is_check_kept(withdrawn_check, failed_on(20, 0.5))
}

// ## tests_are_kept

test "a test isn't deleted, and keeps its earlier readings" {
  expect not is_allowed(each("ann", "ada"), current => current.tests.remove(3))
  expect not may_save("ann", Test { ..sound_test(), readings: only_reading(3.0) })
  expect not may_save("ann", Test { ..corrected(sound_test(), 3.0), day: day(11) })

  expect not may_save("ann", corrected(Test { ..sound_test(), readings: only_reading(2.9) }, 3.0))
  expect not may_withdraw("ann", Test { ..sound_test(), readings: only_reading(3.0) })

  once = corrected(sound_test(), 3.0)
  expect not rules.is_test_kept(once, corrected(once, 4.0))
  expect not rules.is_test_kept(Test { ..once, withdrawal: withdrawn }, once)
}

test "a correction blanks no reading, and changes no part" {
  expect may_correct("sound", usual([6.0, 1.5, 2.5]))
  expect not may_correct("sound", usual([4.0, none, none]))
  expect not may_correct("sound", usual([4.0, 1.5]))
  expect not may_save("ann", corrected_to(sound_test(), only_reading(2.2, minimum: 1.0)))
}

test "a gauge's correction changes nothing else" {
  test = moved(sound_test(), "spare")
  expect not rules.is_test_kept(
    sound_test(),
    each(
      Test { ..test, number: 9 },
      Test { ..test, day: day(11) },
      Test { ..test, valve_id: "retired" },
      Test { ..test, technician_id: "bo" },
      Test { ..test, readings: only_reading(2.1) },
      Test { ..test, readings: only_reading(2.2, minimum: 1.0) },
    ),
  )
}

test "a test keeps every gauge that it has named" {
  expect not may_save("ann", Test { ..sound_test(), gauge_id: "spare" })
  expect not may_save("ann", Test { ..corrected(sound_test(), 2.2), gauge_id: "spare" })
  expect not may_save("ann", moved(Test { ..sound_test(), gauge_id: "g" }, "spare"))

  once = moved(sound_test(), "spare")
  expect rules.is_test_kept(once, moved(once, "sound"))
  expect not rules.is_test_kept(once, moved(Test { ..once, corrections: [] }, "sound"))
}

// ## records_are_signed

test "a check or a withdrawal names whoever made it" {
  user_id = each("olga", "ada")
  is_olga = user_id == "olga"
  withdrawn_check = Check { ..failed_on(20, 0.5), withdrawal: withdrawn_by("olga") }
  expect is_allowed(user_id, current => current.checks.put(9, good_on(1, number: 9))) == is_olga
  expect is_allowed(user_id, current => current.checks.put(2, withdrawn_check)) == is_olga
  expect may_save(user_id, Test { ..sound_test(), withdrawal: withdrawn_by("olga") }) == is_olga
}

// ## numbers_rise

test "records are numbered in the order of entry" {
  number = each(0, 5, 6, 99, 100)
  is_next = number == 6 or number == 99
  expect may_save("ann", test_on(15, 3.0, number)) == is_next
  expect is_allowed("olga", current => current.checks.put(number, good_on(1, number))) == is_next
  expect not is_allowed("olga", current => { current.last_number = 4 })
}

// ## nothing_retired_is_used

test "a retired valve or gauge takes no new tests, but its record can still be kept" {
  expect not may_save("ann", Test { ..test_on(15, 3.0), valve_id: "retired" })
  expect not may_save("ann", Test { ..test_on(15, 3.0), gauge_id: "retired" })

  expect may_save("ann", corrected(retired_test(), 3.0))
  expect may_withdraw("olga", retired_test())
  check = Check { ..failed_on(30, 0.5, number: 9), gauge_id: "retired" }
  expect is_allowed("olga", current => current.checks.put(9, check))
}

test "a test can move from a retired gauge, even on a retired valve, but not to one" {
  expect may_save("ann", moved(retired_test(), "spare"))
  expect not may_save("ann", moved(sound_test(), each("retired", "x")))
}

// ## days_have_come

test "a test isn't dated in the future" {
  test = Test { ..test_on(each(60, 61), 3.0), gauge_id: "sound" }
  expect may_save("ann", test) == (test.day == day(60))
}

test "a test can be dated today in the time zone that's furthest ahead, and no sooner" {
  var after = sample_state()
  after.tests.put(50, test_on(61, 3.0))
  midnight_there = day(60).start_of_day() + 10h
  expect rules.days_have_come(sample_state(), after, midnight_there)
  expect not rules.days_have_come(sample_state(), after, midnight_there - 1s)
}

test "a check isn't dated in the future" {
  check = good_on(each(60, 61), number: 9)
  expect is_allowed("olga", current => current.checks.put(9, check)) == (check.day == day(60))
}

// ## parts_are_named_apart

test "no two of a valve's parts share a name" {
  second = Part { name: each("Check", " reading "), minimum: 1.0 }
  details = ValveDetails { ..details_of("V-1"), parts: [records.only_part(2.0), second] }
  expect is_allowed("olga", current => current.valves.put("v", for_company(Valve { details })))
    == (second.name == "Check")
}

// ## parts_are_copied

test "a test has its valve's parts and their minimums" {
  expect not may_save("ann", Test { ..test_on(15, 3.0), readings: only_reading(3.0, minimum: 1.0) })
  expect not may_save("ann", Test { ..test_on(15, 3.0), readings: usual([6.0, 2.0, 3.0]) })
}

// ## passes_had_fit_gauges

test "a gauge that has failed passes no valve, by a new test or by a correction" {
  expect not may_save("ann", test_on(20, 3.0))

  failing = test_on(each(20, 21), 1.99)
  expect may_save("ann", failing)
    and not may_save("ann", Test { ..failing, readings: only_reading(2.0) })

  var before = sample_state(), after = sample_state()
  before.tests.insert(50, failing)
  after.tests.insert(50, corrected(failing, 2.0))
  expect not rules.passes_had_fit_gauges(before, after)
}

test "a pass doesn't move to a gauge that was out of use, but a failed test does" {
  var before = sample_state()
  test = Test { ..test_on(each(19, 20), each(1.99, 2.0), number: 3), gauge_id: "sound" }
  before.tests.put(3, test)
  expect is_allowed_from(before, :technician, "ann", it => it.tests.put(3, moved(test, "g")))
    == (test.day == day(19) or test.readings[0].psi == 1.99)
}

// ## locks_hold

test "a reexamined reading isn't raised, and only the office withdraws it" {
  test = test_on(10, 2.2, number: 1)
  expect may_save("ann", corrected(test, 2.1)) and not may_save("ann", corrected(test, 3.0))

  expect may_withdraw("olga", test) and not may_withdraw("ann", test)
}

test "no reading of a locked test is raised or filled in, even one that isn't the closest" {
  expect may_correct("g", usual([3.0, 1.4, none]))
  expect not may_correct("g", usual([3.0, 1.51, none]))
  expect not may_correct("g", usual([4.0, 1.5, 0.0]))
}

test "a withdrawn failure still locks the readings that were recorded before" {
  var before = sample_state()
  before.checks.put(2, Check { ..failed_on(20, 0.5), withdrawal: withdrawn_by("olga") })
  test = test_on(10, 2.2, number: each(5, 6))
  before.tests.insert(test.number, test)
  changed = each(corrected(test, 3.0), Test { ..test, withdrawal: withdrawn_by("ann") })
  expect is_allowed_from(before, :technician, "ann", it => it.tests.put(test.number, changed))
    == (test.number == 6)
}

// ## withdrawals_are_placed

test "a check's withdrawal says which records came before it" {
  last_number: Int? = each(none, 4, 5, 6)
  check = Check { ..failed_on(20, 0.5), withdrawal: Withdrawal { ..withdrawn, last_number } }
  expect is_allowed("olga", current => current.checks.put(2, check)) == (last_number == 5)
}

// ## paperwork_waits

test "a pass that a later day's failure reexamines clears no recalled or failed valve" {
  var before = sample_state()
  latest = test_on(12, each(1.9, 2.5, 2.6), number: 5)
  before.tests.insert(5, latest)
  new = test_on(each(11, 12, 19), each(1.9, 2.0, 3.0))
  expect is_allowed_from(before, :technician, "ann", current => current.tests.put(50, new))
    == (latest.readings[0].psi == 2.6 or new.day == day(11) or new.readings[0].psi == 1.9)
}

// ## no_move_frees_a_test

test "correcting its gauge unlocks no test, and restores no recalled pass" {
  var before = sample_state()
  error: Pressure = each(0.19, 0.2)
  before.checks.insert(5, Check { ..failed_on(20, error, number: 5), gauge_id: "spare" })
  test = test_on(10, each(1.9, 2.2, 9.0), number: 1)
  before.tests.put(1, test)
  expect not is_allowed_from(
    before,
    :technician,
    "ann",
    it => it.tests.put(1, moved(test, "sound")),
  )
  expect is_allowed_from(before, :technician, "ann", it => it.tests.put(1, moved(test, "spare")))
    == (test.readings[0].psi != 2.2 or error == 0.2)
}

// ## no_move_rests_on_late_passes

test "no correction of a gauge brings a valve to rest on late passes" {
  var before = sample_state()
  before.tests.insert(5, test_on(12, each(1.9, 2.5, 2.6), number: 5))
  late = Test { ..test_on(each(11, 12), each(2.5, 2.6), number: 6), gauge_id: "sound" }
  before.tests.insert(6, late)
  before.last_number = 6

  // With "g", a reading of 2.60 is a late pass, and a lower one is recalled or failed.
  history = before.tests.all_with_key(it => it.valve, "v").values().sorted_by(it => it.place())
  are_late = history[2..].map(it => it.readings == only_reading(2.6))
  expect is_allowed_from(before, :technician, "ann", it => it.tests.put(6, moved(late, "g")))
    == (are_late != [false, true])
}

test "nor does a correction of the test before a late pass, unless the valve rests on that already" {
  var before = sample_state()
  earlier = Test { ..test_on(12, each(1.9, 2.5, 2.6), number: 5), gauge_id: "sound" }
  before.tests.insert(5, earlier)
  before.tests.insert(6, test_on(13, 9.0, number: 6))
  before.last_number = 6
  has_failed = earlier.readings == only_reading(1.9)
  before.tests.remove(3)  // so that the valve's first test, which is recalled, comes just before
  expect is_allowed_from(before, :technician, "ann", it => it.tests.put(5, moved(earlier, "g")))
    == has_failed
}

// ## State.invariants

test "a check has a real gauge and its own number" {
  check = good_on(60, number: 9)
  expect is_allowed("olga", current => current.checks.put(9, check))
  expect not is_allowed("olga", current => current.checks.put(8, check))
  expect not is_allowed("olga", current => current.checks.put(9, Check { ..check, gauge_id: "x" }))
}

test "a test has a real valve and gauge, and its own number" {
  expect not may_save("ann", Test { ..test_on(15, 3.0), valve_id: "x" })
  expect not may_save("ann", Test { ..test_on(15, 3.0), gauge_id: "x" })
  expect not is_allowed("ann", current => current.tests.put(51, test_on(15, 3.0)))
}
