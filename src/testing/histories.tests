// The office with a longer history, for the screens that list many tests or valves.
import ../valves
import ./office { Office, open_office }
import ./requests { add_valve, withdrawing }

// G had its last good check on August 10. If it's then found to be off by 0.3 psi:
// - A has two close passes, and B has one whose margin is just the error.
// - C's margin is just over the error, and D failed.
// - E was tested before the good check, F with H, and X's test is withdrawn.
pub fn busy_office() -> Office {
  office = open_office()
  _ = (office.check(office.g, "08-10"), office.check(office.g, "08-02"))
  _ = office.record(office.a, office.g, "08-12", 5.1)
  _ = office.record(office.a, office.g, "09-01", 5.0)
  _ = office.record(office.b, office.g, "08-22", 5.3)
  _ = office.record(office.c, office.g, "08-17", 5.31)
  _ = office.record(add_valve(office.olga, "D"), office.g, "08-27", 4.0)
  _ = office.record(add_valve(office.olga, "E"), office.g, "08-09", 5.1)
  _ = office.record(add_valve(office.olga, "F"), office.h, "08-20", 5.1)
  office.ann.send(withdrawing(office.record(add_valve(office.olga, "X"), office.g, "08-20", 5.1)))
  office
}

// A is in date, B due soon, C overdue, D failed, E recalled, F untested and X retired.
pub fn office_with_every_status() -> Office {
  office = open_office()
  ids = ["D", "E", "F", "X"].map(serial => add_valve(office.olga, serial))
  (d, e, x) = (ids[0], ids[1], ids[3])
  _ = office.record(office.a, office.g, "08-30", 5.0)
  _ = office.record(office.b, office.g, "2025-10-01", 6.0)
  _ = office.record(office.c, office.g, "2025-09-30", 6.0)
  _ = (office.record(d, office.g, "08-05", 6.0), office.record(d, office.g, "09-09", 4.0))
  _ = (office.record(e, office.h, "09-14", 5.2), office.record(x, office.h, "09-14", 5.2))
  office.olga.send(Server.valves.set_retired(x, true))
  _ = office.check(office.h, "09-19", error: 0.2)
  office
}
