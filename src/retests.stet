// The retest list, for the page and as a spreadsheet.
import csv
import fields
import time { Date }
import server/backend { User }
import server/http { Request }
import server/sheets
import server/verbs { Verbs }
import ../share/pressure { Pressure }
import ./access
import ./records { Check, Test }
import ./standing
import ./state { database, State }
import ./valve_tests { ListedTest }
import ./valves { ValveDetails }
import ./verdicts

// A valve, the pass that was recalled, and the failed check that recalled it.
pub data Retest {
  valve: ValveDetails,
  test: ListedTest,
  check_number: Int,
  failed_on: Date,
  error: Pressure,
}

pub Retest is fields.Fields

// The valve that has gone longest without a sure test comes first.
export query list(user: User, db: State) -> List<Retest> { all(db, user) }

export query count(user: User, db: State) -> Int { recalled_tests(db, user).size }

pub fn recalled_tests(db: State, user: User) -> List<Test> {
  standing.retest_list(
    access.tests(db, user),
    access.checks(db, user),
    access.retired_valves(db, user),
  )
}

fn all(db: State, user: User) -> List<Retest> {
  // There's one row for each test on the retest list of all that's saved.
  spec recalled = standing.retest_list(
    access.tests(db, user),
    access.checks(db, user),
    access.retired_valves(db, user),
  )
  claim if succeeds {
    result.size == recalled.size and every test in recalled {
      any row in result {
        row.test.number == test.number and row.test.valve_id == test.valve_id
      }
    }
  }

  checks = access.checks(db, user)
  recalled_tests(db, user)
    .sorted_by(test => test.place())
    .map(test => describe(db, user, test, checks))
}

fn describe(db: State, user: User, test: Test, checks: [Check]) -> Retest {
  claim if succeeds {
    result.test.number == test.number
      and result.test.valve_id == test.valve_id
      and verdicts.worst_failure(test, checks) is some(worst)
      and (result.check_number, result.failed_on, result.error)
        == (worst.number, worst.day, worst.error)
  }

  failure = verdicts.worst_failure(test, checks) else panic("only a failure recalls a pass")
  Retest {
    valve: access.valve(db, user, test.valve_id).details,
    test: valve_tests.listed(db, user, test, checks),
    check_number: failure.number,
    failed_on: failure.day,
    error: failure.error,
  }
}

data SheetRow {
  customer: Text,
  address: Text,
  phone: Text,
  valve: Text,
  location: Text,
  tested_on: Date,
  gauge: Text,
  reading: Pressure,
  minimum: Pressure,
  gauge_error: Pressure,
  part: Text,
}

SheetRow is csv.Csv

pub fn add_download(edit router: backend.Router) {
  router.read("GET /retests.csv", (user: User, request: Request) => database.read(request, db => {
    sheet = as_sheet(db, user) catch _ {
      panic("each saved test has a valve and a gauge, and fits a row")
    }

    sheets.download("retests.csv", sheet)
  }))
}

fn as_sheet(db: State, user: User) -> csv.Writer {
  var sheet = csv.Writer.for_people(',')
  sheet.write_header<SheetRow>()
  for retest in all(db, user) { sheet.write_record(sheet_row(retest)) }
  sheet
}

fn sheet_row(retest: Retest) -> SheetRow {
  Retest { valve, test, error, .. } = retest
  SheetRow {
    customer: valve.customer,
    address: valve.address,
    phone: valve.phone,
    valve: valve.serial,
    location: valve.location,
    tested_on: test.day,
    gauge: test.gauge,
    reading: test.reading,
    minimum: test.minimum,
    gauge_error: error,
    part: test.part,
  }
}
