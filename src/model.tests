// Runs random days' work on both the server and a plain model of NOTES.md, and compares all that
// they say after each step. The model uses none of the server's code, so keep it that way.
import calls { Edit, Seen }
import random { Rng }
import server/scenarios { TestClient, kill, start }
import ../share/pressure { Pressure, Psi }
import ../share/readings { PartName, Parts }
import ../share/results { Status, Verdict }
import ./checks
import ./corrections
import ./entries { NewReading }
import ./gauges
import ./main { play }
import ./overview
import ./records { Day }
import ./retests
import ./reviews
import ./valve_tests { NewTest }
import ./valves { ValveDetails }
import ./testing/office { Office, open_office }
import ./testing/requests { checking }
import ./testing/samples { date, pick }
import ./testing/users { joined }

// ## The model
// These types are the model's own. Days are counted from today, and pressures are in tenths of a
// psi.

const today = 0

type Person = ann | bo | olga

data Part { name: Text, minimum: Int }

// `tenths` is none if it's blank.
data Reading { part: Part, tenths: Int? }

data Test {
  number: Int,
  day: Int,
  valve: Int,
  gauge: Int,
  by: Person,
  readings: List<Reading>,
  counts: Bool = true,
  moves: List<(Int, Int)> = [],  // from one gauge to another, oldest first
  corrections: Int = 0,          // of either kind
}

fn Test.margins(self) -> List<Int> {
  @readings.filter_map(it => it.tenths.map(tenths => tenths - it.part.minimum))
}

fn Test.has_failed(self) -> Bool { @margins().any(it => it < 0) }
fn Test.is_whole(self) -> Bool { @has_failed() or @margins().size == @readings.size }

fn Test.closest(self) -> Reading {
  lowest = @margins().min() else panic("a saved test has a reading")
  copy @readings.filter(it => it.tenths == it.part.minimum + lowest)[0]
}

// A good check has an error of 0.
data Certificate {
  number: Int,
  day: Int,
  gauge: Int,
  error: Int,
  counts: Bool = true,
  tests_when_withdrawn: List<Int> = [],  // their numbers
}

data Model {
  tests: List<Test> = [],
  certificates: List<Certificate> = [],
  parts: List<List<Part>> = [[], [], []],  // by valve
  retired_valves: List<Bool> = [false, false, false],
  retired_gauges: List<Bool> = [false, false],
}

fn Model.next_number(self) -> Int { @tests.size + @certificates.size + 1 }

fn Model.history(self, gauge: Int) -> List<Certificate> {
  @certificates.filter(it => it.counts and it.gauge == gauge).sorted_by(it => (it.day, it.number))
}

fn Model.is_out_of_use(self, gauge: Int, on: Int) -> Bool {
  @history(gauge).last_where(it => it.day <= on) is some(last) and last.error > 0
}

// The good checks on each side of a failure.
fn Model.bounds(self, failure: Certificate) -> (Certificate?, Certificate?) {
  good = @history(failure.gauge).filter(it => it.error == 0)
  (
    good.last_where(it => it.day < failure.day),
    good.first_where(it => (it.day, it.number) > (failure.day, failure.number)),
  )
}

fn Model.reexamined_by(self, failure: Certificate) -> List<Test> {
  (before, after) = @bounds(failure)
  @tests
    .filter(it => it.counts and it.gauge == failure.gauge and it.day >= (before?.day else it.day))
    .filter(it => {
      repair = after else return true
      it.day <= failure.day or (it.day, it.number) < (repair.day, repair.number)
    })
    .sorted_by(it => (it.day, it.number))
}

// This is 0 if no failure reexamines the test.
fn Model.worst_error(self, test: Test) -> Int {
  failures = @history(test.gauge).filter(it => it.error > 0 and @reexamined_by(it).has(test))
  failures.map(it => it.error).max() else 0
}

fn Model.is_locked(self, test: Test) -> Bool {
  @certificates.any(it => {
    it.error > 0
      and @reexamined_by(it).has(test)
      and (it.counts or it.tests_when_withdrawn.has(test.number))
  })
}

fn Model.verdict(self, test: Test) -> Verdict {
  if not test.counts { return :withdrawn }
  if test.has_failed() { return :failed }
  error = @worst_error(test)
  if error == 0 { return :passed }
  if test.margins().all(it => it > error) { :stands } else { :recalled }
}

fn Model.latest(self, valve: Int) -> Test? {
  @tests.filter(it => it.counts and it.valve == valve).max_by(it => (it.day, it.number))
}

fn Model.status(self, valve: Int) -> Status {
  if @retired_valves[valve] { return :retired }
  test = @latest(valve) else return :untested
  if @verdict(test) is :failed { return :failed }
  if @verdict(test) is :recalled { return :retest }
  age = today - test.day
  if age > 365 { :overdue } else if age >= 335 { :due_soon } else { :in_date }
}

fn Model.needs_retest(self, test: Test) -> Bool {
  @status(test.valve) is :retest and @latest(test.valve) == test
}

// The names of the parts that the valve's screen warns of.
fn Model.warnings(self, valve: Int) -> List<Text> {
  test = @latest(valve) else return []
  if @verdict(test) is :failed | :recalled { return [] }
  found = Map.of(test.readings, it => (it.part.name.lower_ascii(), it.tenths else 0))
  @parts[valve]
    .filter(it => (found.get(it.name.lower_ascii()) else -1) < it.minimum)
    .map(it => it.name)
}

fn Model.is_paperwork_that_waits(self, new: Test) -> Bool {
  if_saved = Model { ..self, tests: @tests + [new] }
  later_failures = @history(new.gauge).filter(it => it.error > 0 and it.day > new.day)
  @status(new.valve) is :retest | :failed
    and not new.has_failed()
    and if_saved.latest(new.valve) == new
    and later_failures.any(it => if_saved.reexamined_by(it).has(new))
}

fn Model.is_late(self, test: Test) -> Bool {
  @verdict(test) is :stands and @certificates.any(it => {
    it.error > 0 and it.day > test.day and it.number < test.number and @reexamined_by(it).has(test)
  })
}

fn Model.rests_on_late_passes(self, valve: Int) -> Bool {
  history =
    @tests.filter(it => it.counts and it.valve == valve).sorted_by(it => (it.day, it.number))
  history.last() is some(latest)
    and @is_late(latest)
    and history.last_where(it => not @is_late(it)) is some(other)
    and @verdict(other) is :recalled | :failed
}

fn Model.with_changed(self, now: Test) -> Model {
  Model {
    ..self,
    tests: @tests.map(it => if it.number == now.number { copy now } else { copy it }),
  }
}

// Whether correcting a test's gauge would get around a rule about failures.
fn Model.is_a_way_around(self, was: Test, now: Test) -> Bool {
  after = @with_changed(now)
  if @is_locked(was) and not after.is_locked(now) { return true }
  if @verdict(was) is :recalled and after.verdict(now) is not :recalled { return true }
  if not now.has_failed() and @is_out_of_use(now.gauge, now.day) { return true }
  after.rests_on_late_passes(now.valve) and not @rests_on_late_passes(now.valve)
}

// ## The steps

// The office's people, valves and gauges, by the numbers that the model knows them by.
data Roster { people: List<TestClient>, valves: List<Text>, gauges: List<Text> }

const gauge_serials: List<Text> = ["G", "H"]

fn open_roster() -> Roster {
  Office { olga, ann, a, b, c, g, h } = open_office()
  Roster { people: [ann, joined("bo"), olga], valves: [a, b, c], gauges: [g, h] }
}

fn Roster.client(self, person: Person) -> read TestClient { @people[Int(person)] }

fn date_of(day: Int) -> Day { date("10-01").plus_days(day) else panic("that's a date") }

fn psi(tenths: Int) -> Pressure {
  Pressure.of(Psi.units(tenths * 10)) else panic("that's small")
}

// The days are few, so that records often share one. The first four are on each side of a pass's
// last day and of its notice, and the last is tomorrow.
const days: List<Int> = [-366, -365, -335, -334, -1, 0, 1]

// Most readings pass, so that a test of four parts often does too.
fn read_at(part: Part, edit rng: Rng) -> Reading {
  margin: Int? = if rng.below(8) == 0 {
    pick(edit rng, [none, some(-1), some(-1)])
  } else {
    rng.below(6)
  }

  Reading { part, tenths: margin.map(it => part.minimum + it) }
}

// The readings are sent in any order, since they go by their names.
fn typed(test: Test, edit rng: Rng) -> List<NewReading> {
  var sent = test.readings.map(it => NewReading { part: name_of(it.part), psi: it.tenths.map(psi) })
  rng.shuffle(edit sent)
  sent
}

fn name_of(part: Part) -> PartName { PartName.of(part.name) else panic("that's a name") }

fn set_parts(roster: Roster, edit model: Model, edit rng: Rng, valve: Int, by: Person) {
  var names: List<Text> = ["One", "Two", "Three", "Four"]
  rng.shuffle(edit names)
  chosen = names[..1 + rng.below(4)].map(name => Part {
    name: if rng.below(4) == 0 { name.upper_ascii() } else { copy name },
    minimum: pick(edit rng, [10, 20, 22]),
  })

  parts = Parts.of(chosen.map(it => readings.Part { name: name_of(it), minimum: psi(it.minimum) }))
    else panic("there are one to four")
  was = roster.client(by).send(Server.valves.one(roster.valves[valve])).details
  call = Server.valves.update(roster.valves[valve], Edit.of(was, ValveDetails { ..was, parts }))
  expect_answer(roster.client(by).post_call(call), by is :olga)
  if by is :olga { model.parts[valve] = chosen }
}

fn record_test(roster: Roster, edit model: Model, edit rng: Rng) {
  valve = rng.below(3)
  test = Test {
    number: model.next_number(),
    day: pick(edit rng, days),
    valve,
    gauge: rng.below(2),
    by: pick(edit rng, [Person.ann, :ann, :bo, :bo, :olga]),
    readings: model.parts[valve].map(it => read_at(it, edit rng)),
  }

  send_test(roster, edit model, edit rng, test)
}

fn send_test(roster: Roster, edit model: Model, edit rng: Rng, test: Test) {
  is_valid = test.by is not :olga
    and test.day <= today
    and not model.retired_valves[test.valve]
    and not model.retired_gauges[test.gauge]
    and test.is_whole()
    and (test.has_failed() or not model.is_out_of_use(test.gauge, test.day))
    and not model.is_paperwork_that_waits(test)
  entry = NewTest { gauge_id: roster.gauges[test.gauge], day: date_of(test.day) }
  call = Server.valve_tests.record(roster.valves[test.valve], entry, typed(test, edit rng))
  expect_answer(roster.client(test.by).post_call(call), is_valid)
  if is_valid { model.tests.push(test) }
}

// A refusal has to be the mutation's own, and not the 500 of a broken rule.
fn expect_answer(reply: scenarios.Reply, is_valid: Bool) {
  expect if is_valid { reply.status() == 200 } else { reply.status() is 400 | 403 }
}

fn record_check(roster: Roster, edit model: Model, edit rng: Rng) {
  (gauge, on, error) = (rng.below(2), pick(edit rng, days[..6]), pick(edit rng, [0, 0, 0, 1, 2, 3]))
  send_check(roster, edit model, gauge, on, error)
}

fn send_check(roster: Roster, edit model: Model, gauge: Int, on: Int, error: Int) {
  (olga, id) = (roster.client(:olga), roster.gauges[gauge])
  certificate = Certificate { number: model.next_number(), day: on, gauge, error }
  listed = [0, 1, 2].filter(valve => model.status(valve) is :retest)
  model.certificates.push(certificate)
  if error == 0 {
    expect olga.send(Server.reviews.preview_good(id, date_of(on)))
      == listed.count(valve => model.status(valve) is not :retest)
    expect olga.send(checking(id, "{date_of(on)}")) == certificate.number
    return
  }

  impact = olga.send(Server.reviews.preview(id, date_of(on), psi(error)))
  expect impact.tests == model.reexamined_by(certificate).size
  expect impact.valves_to_retest
    == model.reexamined_by(certificate).count(it => model.needs_retest(it))
  expect olga.send(checking(id, "{date_of(on)}", error: psi(error))) == certificate.number
}

fn withdraw_check(roster: Roster, edit model: Model, edit rng: Rng) {
  if model.certificates.is_empty() { return }
  (at, by) = (rng.below(model.certificates.size), pick(edit rng, [Person.ann, :olga, :olga]))
  is_valid = by is :olga and model.certificates[at].counts
  call = Server.checks.withdraw(model.certificates[at].number, "Wrong gauge")
  expect_answer(roster.client(by).post_call(call), is_valid)
  if is_valid {
    model.certificates[at].counts = false
    model.certificates[at].tests_when_withdrawn = numbers(model.tests)
  }
}

fn change_test(roster: Roster, edit model: Model, edit rng: Rng) {
  if model.tests.is_empty() { return }
  (at, by) = (rng.below(model.tests.size), pick(edit rng, Person.all))
  was = copy model.tests[at]
  is_free = by == was.by and not model.is_locked(was)
  if rng.below(3) == 0 {
    is_valid = was.counts and (by is :olga or is_free)
    shown = if rng.below(4) == 0 { rng.below(was.corrections + 1) } else { was.corrections }
    call = Server.corrections.withdraw(was.number, Seen.of(shown), "Wrong valve")
    if is_valid and shown < was.corrections {
      expect roster.client(by).send(call) fails e and e.code == "changed_elsewhere"
    } else {
      expect_answer(roster.client(by).post_call(call), is_valid)
      if is_valid { model.tests[at].counts = false }
    }
  } else {
    now = Test {
      ..was,
      readings: was.readings.map(it => if rng.below(3) == 0 {
        copy it
      } else {
        read_at(it.part, edit rng)
      }),
    }

    // A blank counts as less than any reading.
    steps = List.filled_by(
      was.readings.size,
      i => (was.readings[i].tenths else -1, now.readings[i].tenths else -1),
    )
    is_valid = was.counts
      and by == was.by
      and now != was
      and now.is_whole()
      and steps.all(((from, to)) => (to >= 0 or from < 0) and (to <= from or is_free))
    seen = Seen.of(was.readings.map(it => it.tenths.map(psi)))
    call = Server.corrections.correct(was.number, seen, typed(now, edit rng), "A slip")
    expect_answer(roster.client(by).post_call(call), is_valid)
    if is_valid {
      model.tests[at] = Test { ..now, corrections: was.corrections + 1 }
    }
  }
}

fn correct_gauge(roster: Roster, edit model: Model, edit rng: Rng) {
  if model.tests.is_empty() { return }
  was = pick(edit rng, model.tests)

  // Most of these are fair, so that the rules about failures get to decide.
  by = if rng.below(8) == 0 { pick(edit rng, Person.all) } else { was.by }
  gauge = if rng.below(8) == 0 { was.gauge } else { 1 - was.gauge }
  seen = if rng.below(8) == 0 { rng.below(was.moves.size + 1) } else { was.moves.size }
  now = Test {
    ..was,
    gauge,
    moves: was.moves + [(was.gauge, gauge)],
    corrections: was.corrections + 1,
  }

  is_valid = was.counts
    and by == was.by
    and gauge != was.gauge
    and not model.retired_gauges[gauge]
    and not model.is_a_way_around(was, now)
  call =
    Server.corrections.correct_gauge(was.number, Seen.of(seen), roster.gauges[gauge], "Borrowed")
  if was.counts and by == was.by and seen != was.moves.size {
    expect roster.client(by).send(call) fails e and e.code == "changed_elsewhere"
  } else {
    expect_answer(roster.client(by).post_call(call), is_valid)
    if is_valid { model = model.with_changed(now) }
  }

  saved = model.tests.first_where(it => it.number == was.number) else panic("none is deleted")
  compare_report(roster, model, saved)
}

fn set_retired(roster: Roster, edit model: Model, edit rng: Rng) {
  (valve, gauge) = (rng.below(3), rng.below(2))
  model.retired_valves[valve] = rng.below(2) == 0
  model.retired_gauges[gauge] = rng.below(4) == 0
  olga = roster.client(:olga)
  olga.send(Server.valves.set_retired(roster.valves[valve], model.retired_valves[valve]))
  olga.send(Server.gauges.set_retired(roster.gauges[gauge], model.retired_gauges[gauge]))
}

// ## The comparison

fn compare_valves(roster: Roster, model: Model) {
  ann = roster.client(:ann)
  statuses = [0, 1, 2].map(valve => model.status(valve))
  expect ann.send(Server.valves.list()).map(it => it.status) == statuses
  for tally in ann.send(Server.overview.get()).tallies {
    expect tally.count == statuses.count(it => it == tally.status)
  }

  for valve, id in roster.valves {
    expect ann.send(Server.valves.one(id)).status == statuses[valve]
    its_own = model.tests.filter(it => it.valve == valve).sorted_by(it => (-it.day, -it.number))
    expect ann.send(Server.valve_tests.of_valve(id))
        .map(it => (it.number, it.part, some(it.reading), it.verdict))
      == its_own.map(
        it => (it.number, it.closest().part.name, it.closest().tenths.map(psi), model.verdict(it))
      )
    expect ann.send(Server.valves.gaps(id)).map(it => Text(it.part.name)) == model.warnings(valve)
  }

  retests = model.tests.filter(it => model.needs_retest(it)).sorted_by(it => (it.day, it.number))
  expect ann.send(Server.retests.count()) == retests.size
  expect ann.send(Server.retests.list()).map(it => (it.test.number, it.error))
    == retests.map(it => (it.number, psi(model.worst_error(it))))
}

fn compare_gauge(roster: Roster, model: Model, gauge: Int) {
  ann = roster.client(:ann)
  shown = ann.send(Server.gauges.one(roster.gauges[gauge]))
  expect shown.checked_on == model.history(gauge).last().map(it => date_of(it.day))
  expect (shown.condition is :failed)
    == (model.is_out_of_use(gauge, today) and not model.retired_gauges[gauge])

  for failure in model.history(gauge).filter(it => it.error > 0) {
    review = ann.send(Server.reviews.of_check(failure.number)) else panic("a failure has a review")
    (before, after) = model.bounds(failure)
    expect review.since == before.map(it => date_of(it.day))
      and review.until == after.map(it => date_of(it.day))

    all = model.reexamined_by(failure)
    recalled = all.filter(it => model.verdict(it) is :recalled)
    expect review.to_retest.map(it => it.number)
      == numbers(recalled.filter(it => model.needs_retest(it)))
    expect review.closed.map(it => it.number)
      == numbers(recalled.filter(it => not model.needs_retest(it)))
    expect review.standing.map(it => it.number) == numbers(all.filter(it => not recalled.has(it)))
    worst = all.map(it => model.worst_error(it)).max() else failure.error
    expect (review.larger_error else psi(failure.error)) == psi(worst)
  }
}

fn compare_report(roster: Roster, model: Model, test: Test) {
  report = roster.client(:ann).send(Server.valve_tests.report(test.number))
  expect report.test.gauge == gauge_serials[test.gauge]
  moves = report.corrections.filter_map(it => {
    :gauge(was, became) = it.change else return none
    some("{was} {became}")
  })

  expect moves == test.moves.map(((from, to)) => "{gauge_serials[from]} {gauge_serials[to]}")
  if test.counts {
    expect (report.lock is not :unlocked) == model.is_locked(test)
  }
}

fn numbers(tests: [Test]) -> List<Int> { tests.map(it => it.number) }

test "the server agrees with a plain model of the rules" (seed: u64) with scenarios {
  set_time_limit(5m)
  play(() => {
    roster = open_roster()
    var model = Model {}, rng = random.new(seed)
    for valve in 0..3 { set_parts(roster, edit model, edit rng, valve, :olga) }
    for _ in 0..54 {
      match rng.below(27) {
        0..=8 => record_test(roster, edit model, edit rng)
        9..=12 => record_check(roster, edit model, edit rng)
        13..=16 => change_test(roster, edit model, edit rng)
        17 => withdraw_check(roster, edit model, edit rng)
        18 => set_retired(roster, edit model, edit rng)
        19 | 20 => {
          (valve, by) = (rng.below(3), pick(edit rng, [Person.ann, :olga, :olga, :olga]))
          set_parts(roster, edit model, edit rng, valve, by)
        }
        21..=25 => correct_gauge(roster, edit model, edit rng)
        else => {
          kill()
          start([])
        }
      }

      compare_valves(roster, model)
      for gauge in 0..2 { compare_gauge(roster, model, gauge) }
    }
  })
}

// Work that's spread as widely as the above seldom puts two late passes on a valve. Here G has
// failed, and nearly all that follows is paperwork from before that, and corrections of its gauges.
test "the server agrees with the model on paperwork and late passes" (seed: u64) with scenarios {
  set_time_limit(5m)
  play(() => {
    roster = open_roster()
    var rng = random.new(seed)
    var model = Model { parts: List.filled(3, [Part { name: "Reading", minimum: 50 }]) }
    for valve in 0..3 {
      record_paperwork(roster, edit model, edit rng, valve, gauge: 0, on: -50, margin: 1)
    }

    send_check(roster, edit model, gauge: 0, on: -10, error: 2)
    for _ in 0..40 {
      match rng.below(16) {
        0..=5 => {
          (valve, gauge, on) = (rng.below(3), rng.below(2), pick(edit rng, [-40, -40, -30, -10]))
          margin = pick(edit rng, [-1, 2, 9, 9, 9])
          record_paperwork(roster, edit model, edit rng, valve, gauge, on, margin)
        }
        6 | 7 => {
          (gauge, on) = (pick(edit rng, [0, 0, 0, 1]), pick(edit rng, [-35, -10, -10, -9]))
          send_check(roster, edit model, gauge, on, error: pick(edit rng, [0, 2, 3, 3]))
        }
        8 | 9 => withdraw_check(roster, edit model, edit rng)
        else => correct_gauge(roster, edit model, edit rng)
      }
    }

    compare_valves(roster, model)
  })
}

fn record_paperwork(
  roster: Roster,
  edit model: Model,
  edit rng: Rng,
  valve: Int,
  gauge: Int,
  on: Int,
  margin: Int,
) {
  taken = model.parts[valve].map(part => Reading { part, tenths: part.minimum + margin })
  test = Test { number: model.next_number(), day: on, valve, gauge, by: :ann, readings: taken }
  send_test(roster, edit model, edit rng, test)
}
