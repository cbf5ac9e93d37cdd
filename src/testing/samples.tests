// Dates, rows and choices to build a test from, none of which needs a server.
import random { Rng }
import time
import ../../share/pressure { Pressure }
import ../../share/readings { Part, Reading, Readings }
import ../records { Check, Day, Test, ValveDetails, Withdrawal }

// A scene's day, such as "07-01", which is in 2026 unless it's given in full, as "2025-07-01" is.
pub fn date(text: Str) -> Day {
  time.Date.parse(if text.size == 5 { "2026-{text}" } else { text }) else panic("that's a date")
}

// A plain row's day is counted from New Year's Eve, so day 1 is January 1, 2027.
pub fn day(count: Int) -> Day {
  time.Date.of(2026, 12, 31)?.plus_days(count) else panic("that's a date")
}

pub const withdrawn = Withdrawal { reason: "A mistake", by_id: "olga", at: Moment.epoch() }

pub fn only_reading(psi: Pressure, minimum: Pressure = 2.0) -> Readings {
  [Reading { part: records.only_part(minimum), psi }]
}

// A test with gauge "g" of valve "v", which has one part whose minimum is 2.
pub fn test_on(count: Int, reading: Pressure, number: Int = 50) -> Test {
  Test {
    number,
    day: day(count),
    valve_id: "v",
    gauge_id: "g",
    technician_id: "ann",
    readings: only_reading(reading),
    recorded_at: Moment.epoch(),
  }
}

pub fn good_on(count: Int, number: Int = 1) -> Check {
  Check {
    number,
    day: day(count),
    gauge_id: "g",
    result: :good,
    error: 0.0,
    recorder_id: "olga",
    recorded_at: Moment.epoch(),
  }
}

pub fn failed_on(count: Int, error: Pressure, number: Int = 2) -> Check {
  Check { ..good_on(count, number), result: :failed, error }
}

// A valve's customer is named after it, as in "Cafe V-1". It has one part, named "Reading".
pub fn details_of(serial: Str, minimum: Pressure = 5.0) -> ValveDetails {
  ValveDetails {
    serial,
    customer: "Cafe {serial}",
    address: "1 Mill Road",
    kind: :reduced_pressure,
    parts: [Part { name: "Reading", minimum }],
  }
}

pub fn pick<T: Copy>(edit rng: Rng, choices: [T]) -> T { choices[rng.below(choices.size)] }
