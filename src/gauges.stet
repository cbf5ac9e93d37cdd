// The office's gauges, and whether each is fit to use.
import calls { Edit }
import time { Date }
import server/backend { Now, ServerZone, Tx, User }
import ../share/results { Condition }
import ./access
import ./calendar
import ./gauge_use
import ./records { Check, Gauge }
import ./state { State }

pub type GaugeDetails = records.GaugeDetails

pub data ShownGauge {
  key id: Text,
  details: GaugeDetails,
  condition: Condition,
  checked_on: Date?,
  due_on: Date?,  // none unless the last check was good
}

fn shown(id: Str, gauge: Gauge, checks: [Check], today: Date) -> ShownGauge {
  // A gauge in service is shown as failed just when today's passes with it would be refused.
  claim (result.condition is :retired) == gauge.is_retired
  claim if not gauge.is_retired {
    (result.condition is :failed) == gauge_use.had_failed(id, checks, today)
  }

  last = gauge_use.last_check(id, checks, today)
  ShownGauge {
    id,
    details: gauge.details,
    condition: if gauge.is_retired { :retired } else { condition(last, today) },
    checked_on: last?.day,
    due_on: if last is some(check) and check.result is :good {
      calendar.year_after(check.day)
    } else {
      none
    },
  }
}

fn condition(last: Check?, today: Date) -> Condition {
  claim (result is :unchecked) == (last is none)
  claim (result is :failed) == (last?.result == :failed)
  claim if last is some(check) and check.result is :good {
    spec days_left = calendar.year_after(check.day).day_number() - today.day_number()
    (result is :accurate) == (days_left > 30)
      and (result is :due_soon) == (0 <= days_left <= 30)
      and (result is :overdue) == (days_left < 0)
  }

  check = last else return :unchecked
  if check.result is :failed { return :failed }
  match calendar.timing(calendar.year_after(check.day), today) {
    :in_date => :accurate
    :due_soon => :due_soon
    :overdue => :overdue
  }
}

export query list(user: User, db: State, now: Now, zone: ServerZone) -> List<ShownGauge> {
  (checks, today) = (access.checks(db, user), calendar.today(now, zone))
  access.gauges(db, user)
    .map((id, gauge) => shown(id, gauge, checks, today))
    .sorted_by(gauge => (gauge.condition is :retired, state.serial_key(gauge.details.serial)))
}

export query one(user: User, db: State, now: Now, zone: ServerZone, id: Text) -> ShownGauge {
  shown(id, access.gauge(db, user, id), access.checks(db, user), calendar.today(now, zone))
}

export mutation add(user: User, edit db: State, edit tx: Tx, details: GaugeDetails) -> Text {
  access.permit(user, :keep_gauges)
  id = tx.new_id()
  save(edit db, id, Gauge { details })
  id
}

export mutation update(
  user: User,
  edit db: State,
  id: Text,
  change: Edit<GaugeDetails>,
) -> GaugeDetails {
  access.permit(user, :keep_gauges)
  var gauge = access.gauge(db, user, id)
  gauge.details = change.over(gauge.details)
  save(edit db, id, gauge)
  gauge.details
}

export mutation set_retired(user: User, edit db: State, id: Text, is_retired: Bool) {
  access.permit(user, :keep_gauges)
  save(edit db, id, Gauge { ..access.gauge(db, user, id), is_retired })
}

fn save(edit db: State, id: Str, take gauge: Gauge) {
  holder = db.gauges.find(it => it.serial, state.serial_key(gauge.details.serial))
  if holder is some((holder_id, _)) and holder_id != id {
    fail calls.invalid("Another gauge has that serial number.", field: "serial")
  }

  db.gauges.put(id, gauge)
}
