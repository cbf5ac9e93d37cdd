// What needs doing today.
import server/backend { Now, ServerZone, User }
import ../share/results { Status }
import ./calendar
import ./state { State }
import ./valves { ListedValve }

pub data Tally { key status: Status, count: Int }

// `due` has the most urgent of the valves that are due for any reason but a gauge's failure.
pub data Overview { tallies: List<Tally>, due: List<ListedValve>, more_due: Int }

const most_shown = 10

export query get(user: User, db: State, now: Now, zone: ServerZone) -> Overview {
  all_valves = valves.all_listed(db, user, calendar.today(now, zone))
  tallies = Status.all
    .filter(status => status is not :retired)
    .map(status => Tally { status, count: all_valves.count(valve => valve.status == status) })

  var due = all_valves.filter(valve => valve.status is :failed | :overdue | :untested | :due_soon)
  due.sort_by(valve => (Int(valve.status), valve.tested_on?.day_number() else 0))
  more_due = max(0, due.size - most_shown)
  due.truncate(most_shown)
  Overview { tallies, due, more_due }
}
