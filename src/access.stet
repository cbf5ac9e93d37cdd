// Who may do what. Queries and mutations get their rows from these functions, and don't test the
// user themselves. Only people whom the office has invited have an account, and they all see the
// whole record.
import calls
import server/backend { User }
import server/private_rows { Private }
import ./locks { Lock }
import ./records { Check, Gauge, Test, Valve }
import ./roles
import ./roles { Role }
import ./state { State }

pub type Action = record_tests | keep_valves | keep_gauges | record_checks | manage_people

// Returns why someone in this role may not do `action`, or none if they may.
table refusal(role: Role, action: Action) -> Str? {
  :office     | :record_tests  => "Only technicians record tests."
  :technician | :keep_valves   => "Only the office can add or edit a valve."
  :technician | :keep_gauges   => "Only the office can add or edit a gauge."
  :technician | :record_checks => "Only the office records gauge checks."
  :technician | :manage_people => "Only the office can invite or disable people."
  _           | _              => none
}

// The page offers only these.
pub fn allowed(user: User) -> List<Action> {
  Action.all.filter(action => refusal(roles.with_rank(user.role), action) is none)
}

pub fn permit(user: User, action: Action) {
  // An admin may do everything, a technician only records tests, and the office does the rest.
  claim if user.role == Role.admin.rank() { succeeds }
  claim if user.role == Role.technician.rank() { succeeds == (action is :record_tests) }
  claim if user.role == Role.office.rank() { succeeds == (action is not :record_tests) }

  if refusal(roles.with_rank(user.role), action) is some(reason) { fail calls.forbidden(reason) }
}

// ## Valves

// This is the only way to look inside a valve, and only someone who is signed in has a `User`.
pub fn open_valve(_user: User, stored: Private<Valve>) -> Valve {
  stored.read(private_rows.read_as(stored.owner)) else panic("the reader is the row's owner")
}

pub fn valves(db: State, user: User) -> Map<Text, Valve> {
  Map.of(db.valves.all().to_list(), ((id, stored)) => (id, open_valve(user, stored)))
}

pub fn retired_valves(db: State, user: User) -> Set<Text> {
  claim every id: Text {
    result.has(id) == (db.valves.row(id) is some(stored) and open_valve(user, stored).is_retired)
  }

  var retired = Set<Text>()
  for id, stored in db.valves.all().to_map() {
    if open_valve(user, stored).is_retired { retired.add(id) }
  }

  retired
}

pub fn valve(db: State, user: User, id: Str) -> Valve {
  open_valve(user, db.valves.get(id) else fail calls.not_found("There's no such valve."))
}

// ## Gauges

pub fn gauges(db: State, _user: User) -> Map<Text, Gauge> { db.gauges.all().to_map() }

pub fn gauge(db: State, _user: User, id: Str) -> Gauge {
  db.gauges.get(id) else fail calls.not_found("There's no such gauge.")
}

// ## Checks

pub fn checks(db: State, _user: User) -> List<Check> {
  claim result == db.checks.entries().map(entry => entry.1)

  db.checks.all().values()
}

pub fn check(db: State, _user: User, number: Int) -> Check {
  db.checks.get(number) else fail calls.not_found("There's no such check.")
}

// ## Tests

pub fn tests(db: State, _user: User) -> List<Test> {
  claim result == db.tests.entries().map(entry => entry.1)

  db.tests.all().values()
}

pub fn tests_of_valve(db: State, _user: User, valve_id: Str) -> List<Test> {
  claim every test in result {
    test.valve_id == valve_id and db.tests.all().values().has(test)
  }

  claim every test in db.tests.all().values() { test.valve_id != valve_id or result.has(test) }

  db.tests.all_with_key(it => it.valve, valve_id).values()
}

pub fn technician_ids(db: State, _user: User) -> List<Text> {
  db.names.all().keys().filter(id => db.tests.count_by(it => it.technician, id) > 0)
}

pub fn own_last_test(db: State, user: User) -> Test? {
  db.tests.all_with_key(it => it.technician, user.id).reversed().limit(1).values().first()
}

pub fn test(db: State, _user: User, number: Int) -> Test {
  db.tests.get(number) else fail calls.not_found("There's no such test.")
}

// To raise a test is to correct any of its readings upward, or to fill a blank.
pub type TestAction = correct | raise | correct_gauge | withdraw

// The first row that matches wins.
table test_rules(action: TestAction, is_own: Bool, is_office: Bool, lock: Lock) -> Str? {
  :correct or :raise | false | _     | _                  => "Only the technician who took a reading can correct it."
  :raise             | _     | _     | :failure           => "Its gauge has failed, so its readings can only be lowered, and no blank can be filled."
  :raise             | _     | _     | :withdrawn_failure => "A withdrawn check still locks these readings, so they can only be lowered, and no blank can be filled. The office can withdraw the test, so that it can be recorded again."
  :correct_gauge     | false | _     | _                  => "Only the technician who recorded a test can correct its gauge."
  :withdraw          | false | false | _                  => "Only its technician or the office can withdraw a test."
  :withdraw          | _     | false | :failure           => "Its gauge has failed, so only the office can withdraw this test."
  :withdraw          | _     | false | :withdrawn_failure => "A withdrawn check still locks these readings. The office can withdraw the test, so that it can be recorded again."
  _                  | _     | _     | _                  => none
}

fn test_refusal(db: State, user: User, saved: Test, action: TestAction) -> Str? {
  if saved.withdrawal is not none { return "That test has been withdrawn." }

  // A technician who moves to the office gives up their readings.
  may_record = refusal(roles.with_rank(user.role), :record_tests) is none
  test_rules(
    action,
    is_own: saved.technician_id == user.id and may_record,
    is_office: user.role >= Role.office.rank(),
    lock: locks.lock(saved, checks(db, user)),
  )
}

pub fn allowed_on_test(db: State, user: User, saved: Test) -> List<TestAction> {
  TestAction.all.filter(action => test_refusal(db, user, saved, action) is none)
}

pub fn test_to_change(db: State, user: User, number: Int, action: TestAction) -> Test {
  saved = test(db, user, number)
  if test_refusal(db, user, saved, action) is some(reason) { fail calls.forbidden(reason) }
  saved
}
