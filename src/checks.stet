// Gauge checks, which only the office records.
import calls
import time { Date }
import server/backend { Now, ServerZone, User }
import ../share/pressure { Pressure }
import ../share/results { CheckResult }
import ./access
import ./account
import ./calendar
import ./records { Check, Day, Note, Withdrawal }
import ./roles { Role }
import ./state { State }

pub type Reason = records.Reason

// A good check may have found no error, so that can be left out.
pub data NewCheck { day: Day, result: CheckResult, error: Pressure?, note: Note = "" }

pub data ShownCheck {
  key number: Int,
  day: Date,
  gauge_id: Text,
  gauge: Text,
  result: CheckResult,
  error: Pressure,
  note: Text,
  recorder: Text,
  recorded_at: Moment,
  withdrawal: ShownWithdrawal?,
}

pub data ShownWithdrawal { reason: Text, name: Text, at: Moment }

pub fn shown(db: State, user: User, check: Check) -> ShownCheck {
  ShownCheck {
    number: check.number,
    day: check.day,
    gauge_id: check.gauge_id,
    gauge: access.gauge(db, user, check.gauge_id).details.serial,
    result: check.result,
    error: check.error,
    note: check.note,
    recorder: account.name_of(db, check.recorder_id),
    recorded_at: check.recorded_at,
    withdrawal: check.withdrawal.map(it => shown_withdrawal(db, it)),
  }
}

pub fn shown_withdrawal(db: State, withdrawal: Withdrawal) -> ShownWithdrawal {
  ShownWithdrawal {
    reason: withdrawal.reason,
    name: account.name_of(db, withdrawal.by_id),
    at: withdrawal.at,
  }
}

// The newest comes first.
export query of_gauge(user: User, db: State, gauge_id: Text) -> List<ShownCheck> {
  access.checks(db, user)
    .filter(check => check.gauge_id == gauge_id)
    .sorted_by(check => check.place())
    .reversed()
    .map(check => shown(db, user, check))
}

export query one(user: User, db: State, number: Int) -> ShownCheck {
  shown(db, user, access.check(db, user, number))
}

export mutation record(
  user: User,
  edit db: State,
  now: Now,
  zone: ServerZone,
  gauge_id: Text,
  entry: NewCheck,
) -> Int {
  spec is_valid = (old db).gauges.row(gauge_id) is not none
    and entry.day <= calendar.today(now, zone)
    and (entry.result is :good or (entry.error is some(found) and found > 0))

  claim if user.role == Role.office.rank() or user.role == Role.admin.rank() {
    succeeds == is_valid
  }

  claim if succeeds {
    db.checks.row(result) is some(check)
      and (check.gauge_id, check.day, check.result) == (gauge_id, entry.day, entry.result)
      and (check.error, check.note) == (entry.error else 0, entry.note)
      and check.withdrawal is none
      and db.checks.differs_only_at((old db).checks, result)
  }

  access.permit(user, :record_checks)
  _ = access.gauge(db, user, gauge_id)
  calendar.check_has_come(entry.day, calendar.today(now, zone))

  // A failure with no error would let every pass stand.
  error = entry.error else 0
  if entry.result is :failed and error == 0 {
    fail calls.invalid("Enter how far off the gauge was.", field: "error")
  }

  number = db.take_number()
  db.checks.insert(number, Check {
    number,
    day: entry.day,
    gauge_id,
    result: entry.result,
    error,
    note: entry.note,
    recorder_id: user.id,
    recorded_at: now,
  })

  number
}

export mutation withdraw(user: User, edit db: State, now: Now, number: Int, reason: Reason) {
  access.permit(user, :record_checks)
  var check = access.check(db, user, number)
  if check.withdrawal is not none { fail calls.invalid("That check has already been withdrawn.") }
  check.withdrawal = Withdrawal { reason, by_id: user.id, at: now, last_number: db.last_number }
  db.checks.put(number, check)
}
