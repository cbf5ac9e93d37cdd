// What the server saves, and the rules that every change has to follow. Rows are held in memory,
// and each change is synced to a log on disk before the reply is sent.
import unicode
import server/members
import server/private_rows { Private }
import server/saved_state
import server/store
import ./records { Check, Gauge, UserName, Valve }
import ./roles { Role }

pub data ValveIndexes { serial: store.Index<Text> }

pub ValveIndexes is store.Indexes<Text, Private<Valve>> {
  fn add_keys(edit self, _id: Text, valve: Private<Valve>) {
    @serial.add_unique(serial_key(valve.read_for_index(@serial).details.serial))
  }
}

pub data GaugeIndexes { serial: store.Index<Text> }

pub GaugeIndexes is store.Indexes<Text, Gauge> {
  fn add_keys(edit self, _id: Text, gauge: Gauge) {
    @serial.add_unique(serial_key(gauge.details.serial))
  }
}

// Serial numbers that differ only in their capitals or spacing are the same.
pub fn serial_key(serial: Str) -> Text { unicode.name_key(serial) }

// A valve has a customer's address and phone number, so it's private to the company's own people.
pub fn for_company(take valve: Valve) -> Private<Valve> { Private("company", valve) }

pub type State {
  // By user id. Show these to others, and not email addresses.
  pub names: store.Table<Text, UserName> = store.Table(),
  pub valves: store.Table<Text, Private<Valve>, store.InMemory, ValveIndexes> = store.Table(),
  pub gauges: store.Table<Text, Gauge, store.InMemory, GaugeIndexes> = store.Table(),
  pub checks: store.Table<Int, Check> = store.Table(),  // by number
}

pub State is store.Tables

pub const database = saved_state.Database<State>.new()

// Users sign in with an email address that they've shown is theirs. Their session is in a cookie.
pub const store_options: saved_state.Options = saved_state.Options {
  members: members.Options {
    token_transport: :cookie,
    names: :confirmed_emails,
    top_role: Role.admin.rank(),  // so that an admin who leaves can be removed by another
  },
}

pub State is saved_state.Stored {
  keeps_members = true
  keeps_jobs = true
  staff_role = Role.office.rank()  // The lowest rank for an export that takes `Staff`.

  // This runs after every change, and nothing is saved if a rule is broken. A rule that's followed
  // by `proved require` is also proved for every mutation. state.tests breaks each on purpose.
  fn rules(before: State, after: State, edit tx: saved_state.Tx) {
    State { names, valves, gauges, checks } = after
    is_office = tx.role >= Role.office.rank()

    only_own_name = names.all_changes(before.names, (member_id, _, _) => member_id == tx.user_id)
    tx.guard_rule("only the office can set someone else's name", only_own_name or is_office)

    office_keeps_stock = valves.all_changes(
      before.valves,
      (id, _, _) => is_office and valves.has(id),
    ) and gauges.all_changes(before.gauges, (id, _, _) => is_office and gauges.has(id))
    kept_stock = tx.keeps_rule(
      "only the office adds or edits a valve or a gauge, and nobody deletes one",
      office_keeps_stock,
    )
    proved require kept_stock

    office_keeps_checks = checks.all_changes(before.checks, (_, _, _) => is_office)
    kept_checks = tx.keeps_rule("only the office records gauge checks", office_keeps_checks)
    proved require kept_checks
  }
}
