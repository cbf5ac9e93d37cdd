// A valve's parts, and what a test read at each.
import fields
import unicode
import ./pressure { Pressure, Psi }

pub const most_parts = 4

pub type PartName = Text
  where not it.is_blank() and it.char_count() <= 40, "Enter a name of up to 40 characters."

pub data Part { name: PartName, minimum: Pressure }
pub Part is fields.Fields

pub type Parts = List<Part> where 1 <= it.size <= most_parts, "A valve has one to four parts."

// Names that differ only in their capitals, or in spaces at their ends, are the same.
pub fn Part.name_key(self) -> Text { unicode.name_key(@name) }
pub fn Part.is_named(self, name: Str) -> Bool { @name_key() == unicode.name_key(name) }

pub fn are_named_apart(parts: [Part]) -> Bool {
  claim result == parts.all_distinct(part => unicode.name_key(part.name))

  for i, part in parts {
    if parts[..i].any(earlier => earlier.is_named(part.name)) { return false }
  }

  true
}

// `part` is as the valve had it when the test was recorded. `psi` is none if it wasn't taken.
pub data Reading { part: Part, psi: Pressure? }

// A test's readings, in its parts' order.
pub type Readings = List<Reading> where 1 <= it.size <= most_parts and are_enough(it)

pub fn Reading.margin(self) -> Psi? { pressure.margin(try @psi, @part.minimum) }

pub fn Reading.is_failing(self) -> Bool {
  @psi is some(psi) and not pressure.passes(psi, @part.minimum)
}

// How a report marks a reading.
pub table Mark | label: Str  | tone: Literal {
  failed       | "Failed"    | "warning"
  too_close    | "Too close" | "danger"
}

// `error` is none unless the reading's test has been reexamined.
pub fn Reading.mark(self, error: Pressure?) -> Mark? {
  claim (result is some(:failed)) == (@psi is some(psi) and psi < @part.minimum)
  claim (result is some(:too_close))
    == (@psi is some(psi) and error is some(off) and @part.minimum <= psi <= @part.minimum + off)

  if @is_failing() { return :failed }
  if pressure.survives(try @psi, @part.minimum, try error) { none } else { :too_close }
}

// Technicians often stop at the first failure, so only then may a part be left out.
pub fn are_enough(readings: [Reading]) -> Bool {
  readings.all(it => it.psi is not none) or readings.any(it => it.is_failing())
}

pub fn parts_of(readings: [Reading]) -> List<Part> { readings.map(it => it.part) }
pub fn pressures(readings: [Reading]) -> List<Pressure?> { readings.map(it => it.psi) }

pub fn pass(readings: [Reading]) -> Bool {
  claim result == every it in readings { it.psi is some(psi) and psi >= it.part.minimum }

  readings.all(it => it.psi is some(psi) and pressure.passes(psi, it.part.minimum))
}

// The reading with the lowest margin, or the first of them on a tie.
pub fn closest(readings: Readings) -> (Part, Pressure) {
  spec least = result.1 - result.0.minimum

  claim every it in readings {
    if it.psi is some(psi) { least <= psi - it.part.minimum }
  }

  claim any at, found in readings {
    found.part == result.0 and found.psi == result.1 and every i in 0..at {
      if readings[i].psi is some(psi) { least < psi - readings[i].part.minimum }
    }
  }

  found = readings.min_by(it => (it.psi is none, it.margin() else 0)) else never
  (found.part, found.psi else never)
}

// Whether any reading is higher than it was, or was blank and has been filled in.
pub fn are_raised(was: [Reading], now: [Reading]) -> Bool {
  claim result == any i, it in now {
    it.psi is some(psi) and not (was.get(i)?.psi is some(earlier) and psi <= earlier)
  }

  for i, reading in now {
    psi = reading.psi else continue
    if psi > (was.get(i)?.psi else return true) { return true }
  }

  false
}

// Whether any reading that had been taken is now blank.
pub fn are_blanked(was: [Reading], now: [Reading]) -> Bool {
  claim result == any i, it in was { it.psi is not none and now.get(i)?.psi is none }

  for i, reading in was {
    if reading.psi is not none and now.get(i)?.psi is none { return true }
  }

  false
}
