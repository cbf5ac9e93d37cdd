// The customers' valves.
import calls { Edit }
import fields
import server/backend { Tx, User }
import ./access
import ./records { Valve }
import ./state { State }

pub type ValveDetails = records.ValveDetails

pub data ListedValve { key id: Text, details: ValveDetails, is_retired: Bool }
pub ListedValve is fields.Fields

fn listed(id: Str, valve: Valve) -> ListedValve {
  ListedValve { id, details: valve.details, is_retired: valve.is_retired }
}

export query list(user: User, db: State) -> List<ListedValve> {
  access.valves(db, user).map((id, valve) => listed(id, valve))
}

export query one(user: User, db: State, id: Text) -> ListedValve {
  listed(id, access.valve(db, user, id))
}

export mutation add(user: User, edit db: State, edit tx: Tx, details: ValveDetails) -> Text {
  access.permit(user, :keep_valves)
  id = tx.new_id()
  save(edit db, id, Valve { details })
  id
}

export mutation update(
  user: User,
  edit db: State,
  id: Text,
  change: Edit<ValveDetails>,
) -> ValveDetails {
  access.permit(user, :keep_valves)
  var valve = access.valve(db, user, id)
  valve.details = change.over(valve.details)
  save(edit db, id, valve)
  valve.details
}

export mutation set_retired(user: User, edit db: State, id: Text, is_retired: Bool) {
  access.permit(user, :keep_valves)
  save(edit db, id, Valve { ..access.valve(db, user, id), is_retired })
}

fn save(edit db: State, id: Str, take valve: Valve) {
  holder = db.valves.find(it => it.serial, state.serial_key(valve.details.serial))
  if holder is some((holder_id, _)) and holder_id != id {
    fail calls.invalid("Another valve has that serial number.", field: "serial")
  }

  db.valves.put(id, state.for_company(valve))
}
