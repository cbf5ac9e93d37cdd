// The counts that a check's form shows before it's saved.
part of reviews

import calls
import server/backend { Now, ServerZone }
import ../share/results { CheckResult }
import ./checks { NewCheck }
import ./records { Day }
import ./retests
import ./standing

pub data Impact { tests: Int, valves_to_retest: Int }

// What would happen if this failure were recorded now.
export query preview(
  user: User,
  db: State,
  now: Now,
  gauge_id: Text,
  day: Day,
  error: Pressure,
) -> Impact {
  // `preview_comes_true`, below, rests on this.
  claim if succeeds {
    spec failure = next_check(db, user, now, gauge_id, day, :failed, error)
    spec found = findings.of(
      failure,
      access.tests(db, user),
      access.checks(db, user) + [failure],
      access.retired_valves(db, user),
    )
    result.tests == found.size() and result.valves_to_retest == found.to_retest.size
  }

  access.permit(user, :record_checks)
  if error == 0 { fail calls.invalid("Enter how far off the gauge was.") }
  failure = next_check(db, user, now, gauge_id, day, :failed, error)
  found = findings_of(db, user, failure, access.checks(db, user) + [failure])
  Impact { tests: found.size(), valves_to_retest: found.to_retest.size }
}

// How many valves would leave the retest list if this good check were recorded now.
export query preview_good(user: User, db: State, now: Now, gauge_id: Text, day: Day) -> Int {
  access.permit(user, :record_checks)
  before = access.checks(db, user)
  after = before + [next_check(db, user, now, gauge_id, day, :good, 0)]
  standing.count_leaving(access.tests(db, user), before, after, access.retired_valves(db, user))
}

fn next_check(
  db: State,
  user: User,
  now: Now,
  gauge_id: Str,
  day: Day,
  result: CheckResult,
  error: Pressure,
) -> Check {
  Check {
    number: db.last_number + 1,
    day,
    gauge_id,
    result,
    error,
    recorder_id: user.id,
    recorded_at: now,
  }
}

// ## The counts come true
// Nothing calls these. They're only here to be proved.

// The counts before saving a failure are those of the review that follows.
pub fn preview_comes_true(
  user: User,
  edit db: State,
  now: Now,
  zone: ServerZone,
  gauge_id: Text,
  day: Day,
  error: Pressure,
) -> Bool {
  proved require are_numbers_taken(db)

  claim if succeeds { result }

  impact = preview(user, db, now, gauge_id, day, error)
  number = record_last(user, edit db, now, zone, gauge_id, NewCheck { day, result: :failed, error })
  shown = of_check(user, db, number) else return false
  impact.valves_to_retest == shown.to_retest.size
    and impact.tests == shown.to_retest.size + shown.standing.size + shown.closed.size
}

// A good check's count is how many valves then leave the retest list.
// `verdicts.only_a_good_checks_place_counts` covers one with an error or a note.
pub fn good_preview_comes_true(
  user: User,
  edit db: State,
  now: Now,
  zone: ServerZone,
  gauge_id: Text,
  day: Day,
) -> Bool {
  proved require are_numbers_taken(db)

  claim if succeeds { result }

  count = preview_good(user, db, now, gauge_id, day)
  before = retests.recalled_tests(db, user)
  _ = record_last(user, edit db, now, zone, gauge_id, NewCheck { day, result: :good, error: none })
  after = retests.recalled_tests(db, user)
  count == before.count(test => not after.any(it => it.valve_id == test.valve_id))
}

spec fn are_numbers_taken(db: State) -> Bool {
  every number: Int { db.checks.row(number) is none or number <= db.last_number }
}

// Records a check. It has the highest number, so it comes last, which is where a preview puts it.
fn record_last(
  user: User,
  edit db: State,
  now: Now,
  zone: ServerZone,
  gauge_id: Text,
  entry: NewCheck,
) -> Int {
  proved require are_numbers_taken(db)

  claim if succeeds {
    db.checks.row(result) is some(saved)
      and identical(access.checks(db, user), access.checks(old db, user) + [saved])
  }

  spec entries = db.checks.entries()
  number = checks.record(user, edit db, now, zone, gauge_id, entry)
  check = access.check(db, user, number)
  proof same_members_sorted(db.checks.entries(), entries + [(number, check)], (a, b) => a.0 < b.0)
  number
}
