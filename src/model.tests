// Runs random days' work on both the server and a plain model of NOTES.md, and compares all that
// they say after each step. The model uses none of the server's code, so keep it that way.
import random { Rng }
import server/scenarios { TestClient, kill, start }
import ../share/pressure { Pressure, Psi }
import ../share/results { Status, Verdict }
import ./account { joined }
import ./checks { fail_gauge, pass_gauge }
import ./corrections { correcting, withdrawing }
import ./gauges { add_gauge }
import ./main { play }
import ./people { invited }
import ./valve_tests { recording }
import ./valves { add_valve }
import ./verdicts { day }
import ./overview
import ./retests
import ./reviews

// ## The model
// Days are counted as `day` counts them, and pressures are in tenths of a psi.

const today = 60
const minimum = 20

type Person = ann | bo | olga

data Reading {
  number: Int,
  day: Int,
  valve: Int,
  gauge: Int,
  by: Person,
  tenths: Int,
  counts: Bool = true,
}

// A good check has an error of 0.
data Certificate {
  number: Int,
  day: Int,
  gauge: Int,
  error: Int,
  counts: Bool = true,
  readings_when_withdrawn: List<Int> = [],  // their numbers
}

data Model {
  readings: List<Reading> = [],
  certificates: List<Certificate> = [],
  retired_valves: List<Bool> = [false, false, false],
  retired_gauges: List<Bool> = [false, false],
}

fn Model.next_number(self) -> Int { @readings.size + @certificates.size + 1 }

fn Model.history(self, gauge: Int) -> List<Certificate> {
  @certificates.filter(it => it.counts and it.gauge == gauge).sorted_by(it => (it.day, it.number))
}

fn Model.is_out_of_use(self, gauge: Int, on: Int) -> Bool {
  @history(gauge).last_where(it => it.day <= on) is some(last) and last.error > 0
}

// The good checks on each side of a failure.
fn Model.bounds(self, failure: Certificate) -> (Certificate?, Certificate?) {
  good = @history(failure.gauge).filter(it => it.error == 0)
  (
    good.last_where(it => it.day < failure.day),
    good.first_where(it => (it.day, it.number) > (failure.day, failure.number)),
  )
}

fn Model.reexamined_by(self, failure: Certificate) -> List<Reading> {
  (before, after) = @bounds(failure)
  @readings
    .filter(it => it.counts and it.gauge == failure.gauge and it.day >= (before?.day else it.day))
    .filter(it => {
      repair = after else return true
      it.day <= failure.day or (it.day, it.number) < (repair.day, repair.number)
    })
    .sorted_by(it => (it.day, it.number))
}

// This is 0 if no failure reexamines the reading.
fn Model.worst_error(self, reading: Reading) -> Int {
  failures = @history(reading.gauge).filter(it => it.error > 0 and @reexamined_by(it).has(reading))
  failures.map(it => it.error).max() else 0
}

fn Model.is_locked(self, reading: Reading) -> Bool {
  @certificates.any(it => {
    it.error > 0
      and @reexamined_by(it).has(reading)
      and (it.counts or it.readings_when_withdrawn.has(reading.number))
  })
}

fn Model.verdict(self, reading: Reading) -> Verdict {
  if not reading.counts { return :withdrawn }
  if reading.tenths < minimum { return :failed }
  error = @worst_error(reading)
  if error == 0 { return :passed }
  if reading.tenths > minimum + error { :stands } else { :recalled }
}

fn Model.latest(self, valve: Int) -> Reading? {
  @readings.filter(it => it.counts and it.valve == valve).max_by(it => (it.day, it.number))
}

fn Model.status(self, valve: Int) -> Status {
  if @retired_valves[valve] { return :retired }
  reading = @latest(valve) else return :untested
  if @verdict(reading) is :failed { return :failed }
  if @verdict(reading) is :recalled { return :retest }
  age = today - reading.day
  if age > 365 { :overdue } else if age >= 335 { :due_soon } else { :in_date }
}

fn Model.needs_retest(self, reading: Reading) -> Bool {
  @status(reading.valve) is :retest and @latest(reading.valve) == reading
}

fn Model.has_to_wait(self, new: Reading) -> Bool {
  if_saved = Model { ..self, readings: @readings + [new] }
  later_failures = @history(new.gauge).filter(it => it.error > 0 and it.day > new.day)
  @status(new.valve) is :retest | :failed
    and new.tenths >= minimum
    and if_saved.latest(new.valve) == new
    and later_failures.any(it => if_saved.reexamined_by(it).has(new))
}

// ## The steps

data Office { people: List<TestClient>, valves: List<Text>, gauges: List<Text> }

fn Office.client(self, person: Person) -> read TestClient { @people[Int(person)] }

fn psi(tenths: Int) -> Pressure {
  Pressure.of(Psi.units(tenths * 10)) else panic("that's small")
}

// The days are few, so that records often share one. The first four are on each side of a pass's
// last day and of its notice, and the last is tomorrow.
const days: List<Int> = [-306, -305, -275, -274, 59, 60, 61]

fn pick<T: Copy>(edit rng: Rng, choices: [T]) -> T { choices[rng.below(choices.size)] }

fn record_test(office: Office, edit model: Model, edit rng: Rng) {
  reading = Reading {
    number: model.next_number(),
    day: pick(edit rng, days),
    valve: rng.below(3),
    gauge: rng.below(2),
    by: pick(edit rng, [Person.ann, :ann, :bo, :bo, :olga]),
    tenths: 19 + rng.below(6),
  }

  is_valid = reading.by is not :olga
    and reading.day <= today
    and not model.retired_valves[reading.valve]
    and not model.retired_gauges[reading.gauge]
    and (reading.tenths < minimum or not model.is_out_of_use(reading.gauge, reading.day))
    and not model.has_to_wait(reading)
  call = recording(
    office.valves[reading.valve],
    office.gauges[reading.gauge],
    day(reading.day),
    psi(reading.tenths),
  )
  expect_answer(office.client(reading.by).post_call(call), is_valid)
  if is_valid { model.readings.push(reading) }
}

// A refusal has to be the mutation's own, and not the 500 of a broken rule.
fn expect_answer(reply: scenarios.Reply, is_valid: Bool) {
  expect if is_valid { reply.status() == 200 } else { reply.status() is 400 | 403 }
}

fn record_check(office: Office, edit model: Model, edit rng: Rng) {
  (gauge, on, error) = (rng.below(2), pick(edit rng, days[..6]), pick(edit rng, [0, 0, 0, 1, 2, 3]))
  (olga, id) = (office.client(:olga), office.gauges[gauge])
  certificate = Certificate { number: model.next_number(), day: on, gauge, error }
  model.certificates.push(certificate)
  if error == 0 {
    expect pass_gauge(olga, id, on) == certificate.number
    return
  }

  impact = olga.send(Server.reviews.preview(id, day(on), psi(error)))
  expect impact.tests == model.reexamined_by(certificate).size
  expect impact.valves_to_retest
    == model.reexamined_by(certificate).count(it => model.needs_retest(it))
  expect fail_gauge(olga, id, on, psi(error)) == certificate.number
}

fn withdraw_check(office: Office, edit model: Model, edit rng: Rng) {
  if model.certificates.is_empty() { return }
  (at, by) = (rng.below(model.certificates.size), pick(edit rng, [Person.ann, :olga, :olga]))
  is_valid = by is :olga and model.certificates[at].counts
  call = Server.checks.withdraw(model.certificates[at].number, "Wrong gauge")
  expect_answer(office.client(by).post_call(call), is_valid)
  if is_valid {
    model.certificates[at].counts = false
    model.certificates[at].readings_when_withdrawn = numbers(model.readings)
  }
}

fn change_test(office: Office, edit model: Model, edit rng: Rng) {
  if model.readings.is_empty() { return }
  (at, by, tenths) = (rng.below(model.readings.size), pick(edit rng, Person.all), 19 + rng.below(6))
  was = copy model.readings[at]
  is_free = by == was.by and not model.is_locked(was)
  if rng.below(3) == 0 {
    is_valid = was.counts and (by is :olga or is_free)
    expect_answer(office.client(by).post_call(withdrawing(was.number, psi(was.tenths))), is_valid)
    if is_valid { model.readings[at].counts = false }
  } else {
    is_valid =
      was.counts and by == was.by and (tenths < was.tenths or (tenths > was.tenths and is_free))
    call = correcting(was.number, psi(was.tenths), psi(tenths))
    expect_answer(office.client(by).post_call(call), is_valid)
    if is_valid { model.readings[at].tenths = tenths }
  }
}

fn set_retired(office: Office, edit model: Model, edit rng: Rng) {
  (valve, gauge) = (rng.below(3), rng.below(2))
  model.retired_valves[valve] = rng.below(2) == 0
  model.retired_gauges[gauge] = rng.below(4) == 0
  olga = office.client(:olga)
  olga.send(Server.valves.set_retired(office.valves[valve], model.retired_valves[valve]))
  olga.send(Server.gauges.set_retired(office.gauges[gauge], model.retired_gauges[gauge]))
}

// ## The comparison

fn compare_valves(office: Office, model: Model) {
  ann = office.client(:ann)
  statuses = [0, 1, 2].map(valve => model.status(valve))
  expect ann.send(Server.valves.list()).map(it => it.status) == statuses
  for tally in ann.send(Server.overview.get()).tallies {
    expect tally.count == statuses.count(it => it == tally.status)
  }

  for valve, id in office.valves {
    expect ann.send(Server.valves.one(id)).status == statuses[valve]
    its_own = model.readings.filter(it => it.valve == valve).sorted_by(it => (-it.day, -it.number))
    expect ann.send(Server.valve_tests.of_valve(id)).map(it => (it.number, it.reading, it.verdict))
      == its_own.map(it => (it.number, psi(it.tenths), model.verdict(it)))
  }

  retests = model.readings.filter(it => model.needs_retest(it)).sorted_by(it => (it.day, it.number))
  expect ann.send(Server.retests.count()) == retests.size
  expect ann.send(Server.retests.list()).map(it => (it.test.number, it.error))
    == retests.map(it => (it.number, psi(model.worst_error(it))))
}

fn compare_gauge(office: Office, model: Model, gauge: Int) {
  ann = office.client(:ann)
  shown = ann.send(Server.gauges.one(office.gauges[gauge]))
  expect shown.checked_on == model.history(gauge).last().map(it => day(it.day))
  expect (shown.condition is :failed)
    == (model.is_out_of_use(gauge, today) and not model.retired_gauges[gauge])

  for failure in model.history(gauge).filter(it => it.error > 0) {
    review = ann.send(Server.reviews.of_check(failure.number)) else panic("a failure has a review")
    (before, after) = model.bounds(failure)
    expect review.since == before.map(it => day(it.day))
      and review.until == after.map(it => day(it.day))

    all = model.reexamined_by(failure)
    recalled = all.filter(it => model.verdict(it) is :recalled)
    expect review.to_retest.map(it => it.number)
      == numbers(recalled.filter(it => model.needs_retest(it)))
    expect review.closed.map(it => it.number)
      == numbers(recalled.filter(it => not model.needs_retest(it)))
    expect review.standing.map(it => it.number) == numbers(all.filter(it => not recalled.has(it)))
    worst = all.map(it => model.worst_error(it)).max() else failure.error
    expect (review.larger_error else psi(failure.error)) == psi(worst)
  }
}

fn numbers(readings: [Reading]) -> List<Int> { readings.map(it => it.number) }

test "the server agrees with a plain model of the rules" (seed: u64) with scenarios {
  set_time_limit(5m)
  play(() => {
    (olga, _) = invited("olga", :office)
    office = Office {
      valves: ["V-0", "V-1", "V-2"].map(serial => add_valve(olga, serial)),
      gauges: ["G-0", "G-1"].map(serial => add_gauge(olga, serial)),
      people: [joined("ann"), joined("bo"), olga],
    }

    var model = Model {}, rng = random.new(seed)
    for _ in 0..40 {
      match rng.below(20) {
        0..=8 => record_test(office, edit model, edit rng)
        9..=12 => record_check(office, edit model, edit rng)
        13..=16 => change_test(office, edit model, edit rng)
        17 => withdraw_check(office, edit model, edit rng)
        18 => set_retired(office, edit model, edit rng)
        else => {
          kill()
          start([])
        }
      }

      compare_valves(office, model)
      for gauge in 0..2 { compare_gauge(office, model, gauge) }
    }
  })
}
