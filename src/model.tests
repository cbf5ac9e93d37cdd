// Runs random days' work on both the server and a plain model of NOTES.md, and compares all that
// they say after each step. The model uses none of the server's code, so keep it that way.
import calls { Edit, Seen }
import random { Rng }
import server/scenarios { TestClient, kill, start }
import ../share/pressure { Pressure, Psi }
import ../share/readings { Part, Parts }
import ../share/results { Status, Verdict }
import ./checks
import ./corrections
import ./entries { NewReading }
import ./gauges
import ./main { play }
import ./overview
import ./retests
import ./reviews
import ./valve_tests { NewTest }
import ./valves { ValveDetails }
import ./testing/requests { add_gauge, add_valve, checking }
import ./testing/samples { day, pick, withdrawn }
import ./testing/users { invited, joined }

// ## The model
// Days are counted as `day` counts them, and pressures are in tenths of a psi.

const today = 60

type Person = ann | bo | olga

// A part of a valve, or of a test, where it has `tenths` unless it's blank.
data Spot { name: Text, minimum: Int, tenths: Int? = none }

data Reading {
  number: Int,
  day: Int,
  valve: Int,
  gauge: Int,
  by: Person,
  spots: List<Spot>,
  counts: Bool = true,
  moves: List<(Int, Int)> = [],  // from one gauge to another, oldest first
  corrections: Int = 0,          // of either kind
}

fn Reading.margins(self) -> List<Int> {
  @spots.filter_map(it => it.tenths.map(tenths => tenths - it.minimum))
}

fn Reading.has_failed(self) -> Bool { @margins().any(it => it < 0) }
fn Reading.is_whole(self) -> Bool { @has_failed() or @margins().size == @spots.size }

fn Reading.closest(self) -> Spot {
  lowest = @margins().min() else panic("a saved test has a reading")
  copy @spots.filter(it => it.tenths == it.minimum + lowest)[0]
}

// A good check has an error of 0.
data Certificate {
  number: Int,
  day: Int,
  gauge: Int,
  error: Int,
  counts: Bool = true,
  readings_when_withdrawn: List<Int> = [],  // their numbers
}

data Model {
  readings: List<Reading> = [],
  certificates: List<Certificate> = [],
  parts: List<List<Spot>> = [[], [], []],  // by valve
  retired_valves: List<Bool> = [false, false, false],
  retired_gauges: List<Bool> = [false, false],
}

fn Model.next_number(self) -> Int { @readings.size + @certificates.size + 1 }

fn Model.history(self, gauge: Int) -> List<Certificate> {
  @certificates.filter(it => it.counts and it.gauge == gauge).sorted_by(it => (it.day, it.number))
}

fn Model.is_out_of_use(self, gauge: Int, on: Int) -> Bool {
  @history(gauge).last_where(it => it.day <= on) is some(last) and last.error > 0
}

// The good checks on each side of a failure.
fn Model.bounds(self, failure: Certificate) -> (Certificate?, Certificate?) {
  good = @history(failure.gauge).filter(it => it.error == 0)
  (
    good.last_where(it => it.day < failure.day),
    good.first_where(it => (it.day, it.number) > (failure.day, failure.number)),
  )
}

fn Model.reexamined_by(self, failure: Certificate) -> List<Reading> {
  (before, after) = @bounds(failure)
  @readings
    .filter(it => it.counts and it.gauge == failure.gauge and it.day >= (before?.day else it.day))
    .filter(it => {
      repair = after else return true
      it.day <= failure.day or (it.day, it.number) < (repair.day, repair.number)
    })
    .sorted_by(it => (it.day, it.number))
}

// This is 0 if no failure reexamines the reading.
fn Model.worst_error(self, reading: Reading) -> Int {
  failures = @history(reading.gauge).filter(it => it.error > 0 and @reexamined_by(it).has(reading))
  failures.map(it => it.error).max() else 0
}

fn Model.is_locked(self, reading: Reading) -> Bool {
  @certificates.any(it => {
    it.error > 0
      and @reexamined_by(it).has(reading)
      and (it.counts or it.readings_when_withdrawn.has(reading.number))
  })
}

fn Model.verdict(self, reading: Reading) -> Verdict {
  if not reading.counts { return :withdrawn }
  if reading.has_failed() { return :failed }
  error = @worst_error(reading)
  if error == 0 { return :passed }
  if reading.margins().all(it => it > error) { :stands } else { :recalled }
}

fn Model.latest(self, valve: Int) -> Reading? {
  @readings.filter(it => it.counts and it.valve == valve).max_by(it => (it.day, it.number))
}

fn Model.status(self, valve: Int) -> Status {
  if @retired_valves[valve] { return :retired }
  reading = @latest(valve) else return :untested
  if @verdict(reading) is :failed { return :failed }
  if @verdict(reading) is :recalled { return :retest }
  age = today - reading.day
  if age > 365 { :overdue } else if age >= 335 { :due_soon } else { :in_date }
}

fn Model.needs_retest(self, reading: Reading) -> Bool {
  @status(reading.valve) is :retest and @latest(reading.valve) == reading
}

// The names of the parts that the valve's screen warns of.
fn Model.warnings(self, valve: Int) -> List<Text> {
  reading = @latest(valve) else return []
  if @verdict(reading) is :failed | :recalled { return [] }
  found = Map.of(reading.spots, it => (it.name.lower_ascii(), it.tenths else 0))
  @parts[valve]
    .filter(it => (found.get(it.name.lower_ascii()) else -1) < it.minimum)
    .map(it => it.name)
}

fn Model.has_to_wait(self, new: Reading) -> Bool {
  if_saved = Model { ..self, readings: @readings + [new] }
  later_failures = @history(new.gauge).filter(it => it.error > 0 and it.day > new.day)
  @status(new.valve) is :retest | :failed
    and not new.has_failed()
    and if_saved.latest(new.valve) == new
    and later_failures.any(it => if_saved.reexamined_by(it).has(new))
}

fn Model.is_late(self, reading: Reading) -> Bool {
  @verdict(reading) is :stands and @certificates.any(it => {
    it.error > 0
      and it.day > reading.day
      and it.number < reading.number
      and @reexamined_by(it).has(reading)
  })
}

fn Model.rests_on_late_passes(self, valve: Int) -> Bool {
  history =
    @readings.filter(it => it.counts and it.valve == valve).sorted_by(it => (it.day, it.number))
  history.last() is some(latest)
    and @is_late(latest)
    and history.last_where(it => not @is_late(it)) is some(other)
    and @verdict(other) is :recalled | :failed
}

fn Model.with_changed(self, now: Reading) -> Model {
  Model {
    ..self,
    readings: @readings.map(it => if it.number == now.number { copy now } else { copy it }),
  }
}

// Whether correcting a test's gauge would get around a rule about failures.
fn Model.is_a_way_around(self, was: Reading, now: Reading) -> Bool {
  after = @with_changed(now)
  if @is_locked(was) and not after.is_locked(now) { return true }
  if @verdict(was) is :recalled and after.verdict(now) is not :recalled { return true }
  if not now.has_failed() and @is_out_of_use(now.gauge, now.day) { return true }
  after.rests_on_late_passes(now.valve) and not @rests_on_late_passes(now.valve)
}

// ## The steps

data Office { people: List<TestClient>, valves: List<Text>, gauges: List<Text> }

fn Office.client(self, person: Person) -> read TestClient { @people[Int(person)] }

fn psi(tenths: Int) -> Pressure {
  Pressure.of(Psi.units(tenths * 10)) else panic("that's small")
}

// The days are few, so that records often share one. The first four are on each side of a pass's
// last day and of its notice, and the last is tomorrow.
const days: List<Int> = [-306, -305, -275, -274, 59, 60, 61]

// Most readings pass, so that a test of four parts often does too.
fn read_at(spot: Spot, edit rng: Rng) -> Spot {
  margin: Int? = if rng.below(8) == 0 {
    pick(edit rng, [none, some(-1), some(-1)])
  } else {
    rng.below(6)
  }

  Spot { ..spot, tenths: margin.map(it => spot.minimum + it) }
}

// The readings are sent in any order, since they go by their names.
fn typed(reading: Reading, edit rng: Rng) -> List<NewReading> {
  var sent = reading.spots.map(it => NewReading { part: name_of(it), psi: it.tenths.map(psi) })
  rng.shuffle(edit sent)
  sent
}

fn name_of(spot: Spot) -> readings.PartName {
  readings.PartName.of(spot.name) else panic("that's a name")
}

fn set_parts(office: Office, edit model: Model, edit rng: Rng, valve: Int, by: Person) {
  var names: List<Text> = ["One", "Two", "Three", "Four"]
  rng.shuffle(edit names)
  spots = names[..1 + rng.below(4)].map(name => Spot {
    name: if rng.below(4) == 0 { name.upper_ascii() } else { copy name },
    minimum: pick(edit rng, [10, 20, 22]),
  })

  parts = Parts.of(spots.map(it => Part { name: name_of(it), minimum: psi(it.minimum) }))
    else panic("there are one to four")
  was = office.client(by).send(Server.valves.one(office.valves[valve])).details
  call = Server.valves.update(office.valves[valve], Edit.of(was, ValveDetails { ..was, parts }))
  expect_answer(office.client(by).post_call(call), by is :olga)
  if by is :olga { model.parts[valve] = spots }
}

fn record_test(office: Office, edit model: Model, edit rng: Rng) {
  valve = rng.below(3)
  reading = Reading {
    number: model.next_number(),
    day: pick(edit rng, days),
    valve,
    gauge: rng.below(2),
    by: pick(edit rng, [Person.ann, :ann, :bo, :bo, :olga]),
    spots: model.parts[valve].map(it => read_at(it, edit rng)),
  }

  send_test(office, edit model, edit rng, reading)
}

fn send_test(office: Office, edit model: Model, edit rng: Rng, reading: Reading) {
  is_valid = reading.by is not :olga
    and reading.day <= today
    and not model.retired_valves[reading.valve]
    and not model.retired_gauges[reading.gauge]
    and reading.is_whole()
    and (reading.has_failed() or not model.is_out_of_use(reading.gauge, reading.day))
    and not model.has_to_wait(reading)
  entry = NewTest { gauge_id: office.gauges[reading.gauge], day: day(reading.day) }
  call = Server.valve_tests.record(office.valves[reading.valve], entry, typed(reading, edit rng))
  expect_answer(office.client(reading.by).post_call(call), is_valid)
  if is_valid { model.readings.push(reading) }
}

// A refusal has to be the mutation's own, and not the 500 of a broken rule.
fn expect_answer(reply: scenarios.Reply, is_valid: Bool) {
  expect if is_valid { reply.status() == 200 } else { reply.status() is 400 | 403 }
}

fn record_check(office: Office, edit model: Model, edit rng: Rng) {
  (gauge, on, error) = (rng.below(2), pick(edit rng, days[..6]), pick(edit rng, [0, 0, 0, 1, 2, 3]))
  send_check(office, edit model, gauge, on, error)
}

fn send_check(office: Office, edit model: Model, gauge: Int, on: Int, error: Int) {
  (olga, id) = (office.client(:olga), office.gauges[gauge])
  certificate = Certificate { number: model.next_number(), day: on, gauge, error }
  listed = [0, 1, 2].filter(valve => model.status(valve) is :retest)
  model.certificates.push(certificate)
  if error == 0 {
    expect olga.send(Server.reviews.preview_good(id, day(on)))
      == listed.count(valve => model.status(valve) is not :retest)
    expect olga.send(checking(id, "{day(on)}")) == certificate.number
    return
  }

  impact = olga.send(Server.reviews.preview(id, day(on), psi(error)))
  expect impact.tests == model.reexamined_by(certificate).size
  expect impact.valves_to_retest
    == model.reexamined_by(certificate).count(it => model.needs_retest(it))
  expect olga.send(checking(id, "{day(on)}", error: psi(error))) == certificate.number
}

fn withdraw_check(office: Office, edit model: Model, edit rng: Rng) {
  if model.certificates.is_empty() { return }
  (at, by) = (rng.below(model.certificates.size), pick(edit rng, [Person.ann, :olga, :olga]))
  is_valid = by is :olga and model.certificates[at].counts
  call = Server.checks.withdraw(model.certificates[at].number, "Wrong gauge")
  expect_answer(office.client(by).post_call(call), is_valid)
  if is_valid {
    model.certificates[at].counts = false
    model.certificates[at].readings_when_withdrawn = numbers(model.readings)
  }
}

fn change_test(office: Office, edit model: Model, edit rng: Rng) {
  if model.readings.is_empty() { return }
  (at, by) = (rng.below(model.readings.size), pick(edit rng, Person.all))
  was = copy model.readings[at]
  is_free = by == was.by and not model.is_locked(was)
  if rng.below(3) == 0 {
    is_valid = was.counts and (by is :olga or is_free)
    shown = if rng.below(4) == 0 { rng.below(was.corrections + 1) } else { was.corrections }
    call = Server.corrections.withdraw(was.number, Seen.of(shown), "Wrong valve")
    if is_valid and shown < was.corrections {
      expect office.client(by).send(call) fails e and e.code == "changed_elsewhere"
    } else {
      expect_answer(office.client(by).post_call(call), is_valid)
      if is_valid { model.readings[at].counts = false }
    }
  } else {
    now = Reading {
      ..was,
      spots: was.spots.map(it => if rng.below(3) == 0 { copy it } else { read_at(it, edit rng) }),
    }

    // A blank counts as less than any reading.
    steps = List.filled_by(
      was.spots.size,
      i => (was.spots[i].tenths else -1, now.spots[i].tenths else -1),
    )
    is_valid = was.counts
      and by == was.by
      and now != was
      and now.is_whole()
      and steps.all(((from, to)) => (to >= 0 or from < 0) and (to <= from or is_free))
    seen = Seen.of(was.spots.map(it => it.tenths.map(psi)))
    call = Server.corrections.correct(was.number, seen, typed(now, edit rng), "A slip")
    expect_answer(office.client(by).post_call(call), is_valid)
    if is_valid {
      model.readings[at] = Reading { ..now, corrections: was.corrections + 1 }
    }
  }
}

fn correct_gauge(office: Office, edit model: Model, edit rng: Rng) {
  if model.readings.is_empty() { return }
  was = pick(edit rng, model.readings)

  // Most of these are fair, so that the rules about failures get to decide.
  by = if rng.below(8) == 0 { pick(edit rng, Person.all) } else { was.by }
  gauge = if rng.below(8) == 0 { was.gauge } else { 1 - was.gauge }
  seen = if rng.below(8) == 0 { rng.below(was.moves.size + 1) } else { was.moves.size }
  now = Reading {
    ..was,
    gauge,
    moves: was.moves + [(was.gauge, gauge)],
    corrections: was.corrections + 1,
  }

  is_valid = was.counts
    and by == was.by
    and gauge != was.gauge
    and not model.retired_gauges[gauge]
    and not model.is_a_way_around(was, now)
  call =
    Server.corrections.correct_gauge(was.number, Seen.of(seen), office.gauges[gauge], "Borrowed")
  if was.counts and by == was.by and seen != was.moves.size {
    expect office.client(by).send(call) fails e and e.code == "changed_elsewhere"
  } else {
    expect_answer(office.client(by).post_call(call), is_valid)
    if is_valid { model = model.with_changed(now) }
  }

  saved = model.readings.first_where(it => it.number == was.number) else panic("none is deleted")
  compare_report(office, model, saved)
}

fn set_retired(office: Office, edit model: Model, edit rng: Rng) {
  (valve, gauge) = (rng.below(3), rng.below(2))
  model.retired_valves[valve] = rng.below(2) == 0
  model.retired_gauges[gauge] = rng.below(4) == 0
  olga = office.client(:olga)
  olga.send(Server.valves.set_retired(office.valves[valve], model.retired_valves[valve]))
  olga.send(Server.gauges.set_retired(office.gauges[gauge], model.retired_gauges[gauge]))
}

// ## The comparison

fn compare_valves(office: Office, model: Model) {
  ann = office.client(:ann)
  statuses = [0, 1, 2].map(valve => model.status(valve))
  expect ann.send(Server.valves.list()).map(it => it.status) == statuses
  for tally in ann.send(Server.overview.get()).tallies {
    expect tally.count == statuses.count(it => it == tally.status)
  }

  for valve, id in office.valves {
    expect ann.send(Server.valves.one(id)).status == statuses[valve]
    its_own = model.readings.filter(it => it.valve == valve).sorted_by(it => (-it.day, -it.number))
    expect ann.send(Server.valve_tests.of_valve(id))
        .map(it => (it.number, it.part, some(it.reading), it.verdict))
      == its_own.map(
        it => (it.number, it.closest().name, it.closest().tenths.map(psi), model.verdict(it))
      )
    expect ann.send(Server.valves.gaps(id)).map(it => Text(it.part.name)) == model.warnings(valve)
  }

  retests = model.readings.filter(it => model.needs_retest(it)).sorted_by(it => (it.day, it.number))
  expect ann.send(Server.retests.count()) == retests.size
  expect ann.send(Server.retests.list()).map(it => (it.test.number, it.error))
    == retests.map(it => (it.number, psi(model.worst_error(it))))
}

fn compare_gauge(office: Office, model: Model, gauge: Int) {
  ann = office.client(:ann)
  shown = ann.send(Server.gauges.one(office.gauges[gauge]))
  expect shown.checked_on == model.history(gauge).last().map(it => day(it.day))
  expect (shown.condition is :failed)
    == (model.is_out_of_use(gauge, today) and not model.retired_gauges[gauge])

  for failure in model.history(gauge).filter(it => it.error > 0) {
    review = ann.send(Server.reviews.of_check(failure.number)) else panic("a failure has a review")
    (before, after) = model.bounds(failure)
    expect review.since == before.map(it => day(it.day))
      and review.until == after.map(it => day(it.day))

    all = model.reexamined_by(failure)
    recalled = all.filter(it => model.verdict(it) is :recalled)
    expect review.to_retest.map(it => it.number)
      == numbers(recalled.filter(it => model.needs_retest(it)))
    expect review.closed.map(it => it.number)
      == numbers(recalled.filter(it => not model.needs_retest(it)))
    expect review.standing.map(it => it.number) == numbers(all.filter(it => not recalled.has(it)))
    worst = all.map(it => model.worst_error(it)).max() else failure.error
    expect (review.larger_error else psi(failure.error)) == psi(worst)
  }
}

fn compare_report(office: Office, model: Model, reading: Reading) {
  report = office.client(:ann).send(Server.valve_tests.report(reading.number))
  expect report.test.gauge == "G-{reading.gauge}"
  moves = report.corrections.filter_map(it => {
    :gauge(was, became) = it.change else return none
    some("{was} {became}")
  })

  expect moves == reading.moves.map(((from, to)) => "G-{from} G-{to}")
  if reading.counts {
    expect (report.lock is not :unlocked) == model.is_locked(reading)
  }
}

fn numbers(readings: [Reading]) -> List<Int> { readings.map(it => it.number) }

fn open_office() -> Office {
  (olga, _) = invited("olga", :office)
  Office {
    valves: ["V-0", "V-1", "V-2"].map(serial => add_valve(olga, serial, 2.0)),
    gauges: ["G-0", "G-1"].map(serial => add_gauge(olga, serial)),
    people: [joined("ann"), joined("bo"), olga],
  }
}

test "the server agrees with a plain model of the rules" (seed: u64) with scenarios {
  set_time_limit(5m)
  play(() => {
    office = open_office()
    var model = Model {}, rng = random.new(seed)
    for valve in 0..3 { set_parts(office, edit model, edit rng, valve, :olga) }
    for _ in 0..54 {
      match rng.below(27) {
        0..=8 => record_test(office, edit model, edit rng)
        9..=12 => record_check(office, edit model, edit rng)
        13..=16 => change_test(office, edit model, edit rng)
        17 => withdraw_check(office, edit model, edit rng)
        18 => set_retired(office, edit model, edit rng)
        19 | 20 => {
          (valve, by) = (rng.below(3), pick(edit rng, [Person.ann, :olga, :olga, :olga]))
          set_parts(office, edit model, edit rng, valve, by)
        }
        21..=25 => correct_gauge(office, edit model, edit rng)
        else => {
          kill()
          start([])
        }
      }

      compare_valves(office, model)
      for gauge in 0..2 { compare_gauge(office, model, gauge) }
    }
  })
}

// Work that's spread as widely as the above seldom puts two late passes on a valve. Here G-0 has
// failed, and nearly all that follows is paperwork from before that, and corrections of its gauges.
test "the server agrees with the model on late paperwork" (seed: u64) with scenarios {
  set_time_limit(5m)
  play(() => {
    office = open_office()
    var rng = random.new(seed)
    var model = Model { parts: List.filled(3, [Spot { name: "Reading", minimum: 20 }]) }
    for valve in 0..3 {
      record_paperwork(office, edit model, edit rng, valve, gauge: 0, on: 10, margin: 1)
    }

    send_check(office, edit model, gauge: 0, on: 50, error: 2)
    for _ in 0..40 {
      match rng.below(16) {
        0..=5 => {
          (valve, gauge, on) = (rng.below(3), rng.below(2), pick(edit rng, [20, 20, 30, 50]))
          margin = pick(edit rng, [-1, 2, 9, 9, 9])
          record_paperwork(office, edit model, edit rng, valve, gauge, on, margin)
        }
        6 | 7 => {
          (gauge, on) = (pick(edit rng, [0, 0, 0, 1]), pick(edit rng, [25, 50, 50, 51]))
          send_check(office, edit model, gauge, on, error: pick(edit rng, [0, 2, 3, 3]))
        }
        8 | 9 => withdraw_check(office, edit model, edit rng)
        else => correct_gauge(office, edit model, edit rng)
      }
    }

    compare_valves(office, model)
  })
}

fn record_paperwork(
  office: Office,
  edit model: Model,
  edit rng: Rng,
  valve: Int,
  gauge: Int,
  on: Int,
  margin: Int,
) {
  spots = model.parts[valve].map(it => Spot { ..it, tenths: it.minimum + margin })
  reading = Reading { number: model.next_number(), day: on, valve, gauge, by: :ann, spots }
  send_test(office, edit model, edit rng, reading)
}
