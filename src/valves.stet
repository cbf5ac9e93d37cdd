// The customers' valves, and when each is due.
import calls { Edit }
import fields
import time { Date }
import server/backend { Now, ServerZone, Tx, User }
import ../share/readings
import ../share/results { Status }
import ./access
import ./calendar
import ./records { Check, Test, Valve }
import ./standing { Gap }
import ./state { State }
import ./verdicts

pub type ValveDetails = records.ValveDetails

pub data ListedValve {
  key id: Text,
  details: ValveDetails,
  status: Status,
  tested_on: Date?,
  due_on: Date?,  // today if it has no pass that counts, and none if it's retired
}

pub ListedValve is fields.Fields

fn listed(id: Str, valve: Valve, latest: Test?, checks: [Check], today: Date) -> ListedValve {
  // A retired valve is never due, and one in service is due a year after a pass that counts.
  claim if valve.is_retired {
    result.status is :retired and result.due_on is none
  } else {
    result.status == standing.status(latest, checks, today)
  }

  claim if not valve.is_retired {
    if latest is some(test) and verdicts.verdict(test, checks) is :passed | :stands {
      result.due_on == calendar.year_after(test.day)
    } else {
      result.due_on == today
    }
  }

  // The lists are sorted by this date, so no valve that needs a test waits behind one that's safe.
  claim if result.status is not :retired {
    result.due_on is some(day)
      and if result.status is :in_date | :due_soon { day >= today } else { day <= today }
  }

  status = if valve.is_retired { Status.retired } else { standing.status(latest, checks, today) }
  due_on: Date? = match status {
    :in_date | :due_soon | :overdue => latest.map(test => calendar.year_after(test.day))
    :retest | :failed | :untested => today
    :retired => none
  }

  ListedValve { id, details: valve.details, status, tested_on: latest?.day, due_on }
}

pub fn all_listed(db: State, user: User, today: Date) -> List<ListedValve> {
  (latest, checks) = (standing.latest_tests(access.tests(db, user)), access.checks(db, user))
  access.valves(db, user).map((id, valve) => listed(id, valve, latest.get(id), checks, today))
}

export query list(user: User, db: State, now: Now, zone: ServerZone) -> List<ListedValve> {
  all_listed(db, user, calendar.today(now, zone))
}

export query one(user: User, db: State, now: Now, zone: ServerZone, id: Text) -> ListedValve {
  latest = standing.latest_tests(access.tests_of_valve(db, user, id))
  today = calendar.today(now, zone)
  listed(id, access.valve(db, user, id), latest.get(id), access.checks(db, user), today)
}

export query gaps(user: User, db: State, id: Text) -> List<Gap> {
  latest = standing.latest_tests(access.tests_of_valve(db, user, id))
  standing.gaps(access.valve(db, user, id).details.parts, latest.get(id), access.checks(db, user))
}

export mutation add(user: User, edit db: State, edit tx: Tx, details: ValveDetails) -> Text {
  access.permit(user, :keep_valves)
  id = tx.new_id()
  save(edit db, id, Valve { details })
  id
}

export mutation update(
  user: User,
  edit db: State,
  id: Text,
  change: Edit<ValveDetails>,
) -> ValveDetails {
  // Verdicts and the retest list are worked out from just these three, so changing a valve's parts
  // changes no saved test's result, and takes no valve off the list.
  claim identical(db.tests, (old db).tests) and identical(db.checks, (old db).checks)
  claim every valve_id: Text {
    access.retired_valves(db, user).has(valve_id)
      == access.retired_valves(old db, user).has(valve_id)
  }

  access.permit(user, :keep_valves)
  var valve = access.valve(db, user, id)
  valve.details = change.over(valve.details)
  save(edit db, id, valve)
  valve.details
}

export mutation set_retired(user: User, edit db: State, id: Text, is_retired: Bool) {
  access.permit(user, :keep_valves)
  save(edit db, id, Valve { ..access.valve(db, user, id), is_retired })
}

fn save(edit db: State, id: Str, take valve: Valve) {
  holder = db.valves.find(it => it.serial, state.serial_key(valve.details.serial))
  if holder is some((holder_id, _)) and holder_id != id {
    fail calls.invalid("Another valve has that serial number.", field: "serial")
  }

  if not readings.are_named_apart(valve.details.parts) {
    fail calls.invalid("Give each part a name of its own.", field: "parts")
  }

  db.valves.put(id, state.for_company(valve))
}
