// The office's gauges.
import calls
import server/backend { Tx, User }
import ./access
import ./records { Gauge, Line, Serial }
import ./state { State }

pub data GaugeDetails { serial: Serial, model: Line }
pub data ListedGauge { key id: Text, details: GaugeDetails }

export query list(user: User, db: State) -> List<ListedGauge> {
  access.gauges(db, user)
    .map((id, gauge) => ListedGauge {
      id,
      details: GaugeDetails { serial: gauge.serial, model: gauge.model },
    })
    .sorted_by(gauge => state.serial_key(gauge.details.serial))
}

export mutation add(user: User, edit db: State, edit tx: Tx, details: GaugeDetails) -> Text {
  access.permit(user, :keep_gauges)
  id = tx.new_id()
  check_serial_is_free(db, id, details.serial)
  db.gauges.insert(id, Gauge { serial: details.serial, model: details.model })
  id
}

fn check_serial_is_free(db: State, id: Str, serial: Str) {
  (holder, _) = db.gauges.find(it => it.serial, state.serial_key(serial)) else return
  if holder != id {
    fail calls.invalid("Another gauge has that serial number.", field: "serial")
  }
}
