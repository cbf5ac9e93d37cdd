// An office with one pass from last summer, which scenes in several files start from.
import server/scenarios { TestClient }
import ../share/pressure { Pressure }
import ../share/results { Status }
import ./main { set_today }
import ./recalls { check }
import ./retests
import ./valve_tests { Report }
import ./valves
import ./testing/requests { add_gauge, add_valve, recording }
import ./testing/samples { date }
import ./testing/users { invited, joined }

pub data Summer { olga: TestClient, ann: TestClient, a: Text, b: Text, c: Text, g: Text, h: Text }

pub const july_pass = 3  // Its number follows the two checks'.

// It's October 1, and gauges G and H had good checks on June 1. Valves A, B and C have one part,
// whose minimum is 5.00. Ann read 5.20 on A with G on July 1.
pub fn after_summer() -> Summer {
  set_today("10-01")
  (olga, _) = invited("olga", :office)
  ids = ["A", "B", "C"].map(serial => add_valve(olga, serial, 5.0))
  (g, h) = (add_gauge(olga, "G"), add_gauge(olga, "H"))
  _ = (check(olga, g, "06-01"), check(olga, h, "06-01"))
  shop = Summer { olga, ann: joined("ann"), a: ids[0], b: ids[1], c: ids[2], g, h }
  expect shop.record(shop.a, shop.g, "07-01", 5.2) == july_pass
  shop
}

pub fn Summer.record(self, valve: Str, gauge: Str, on: Str, reading: Pressure) -> Int {
  @ann.send(recording(valve, gauge, date(on), reading))
}

pub fn Summer.fail_g(self) -> Int { check(@olga, @g, "09-01", error: 0.3) }

pub fn Summer.report(self, number: Int) -> Report { @olga.send(Server.valve_tests.report(number)) }

pub fn Summer.status(self, valve: Str) -> Status { @olga.send(Server.valves.one(valve)).status }

pub fn Summer.retest_list(self) -> List<Text> {
  @olga.send(Server.retests.list()).map(it => it.test.valve)
}
