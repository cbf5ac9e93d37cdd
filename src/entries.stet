// The readings that a form sends. Each names its part, since the office may have changed the parts
// while the form was open.
import calls
import ../share/pressure { Pressure }
import ../share/readings { Part, PartName, Reading, Readings }

pub data NewReading { part: PartName, psi: Pressure? }

// Whether each reading that was typed is saved under its own part's name, and no other is saved.
pub spec fn are_saved_as(typed: [NewReading], saved: [Reading]) -> Bool {
  spec none_is_lost = every new in typed {
    any it in saved { it.part.is_named(new.part) and it.psi == new.psi }
  }

  none_is_lost and every it in saved {
    it.psi is none or any new in typed { it.part.is_named(new.part) and it.psi == new.psi }
  }
}

pub spec fn has_a_failure(typed: [NewReading], parts: [Part]) -> Bool {
  any part in parts {
    any it in typed {
      part.is_named(it.part) and it.psi is some(psi) and psi < part.minimum
    }
  }
}

pub spec fn has_every_part(typed: [NewReading], parts: [Part]) -> Bool {
  every part in parts {
    any it in typed { part.is_named(it.part) and it.psi is not none }
  }
}

// Whether each reading names one of `parts`, and no part is named twice.
pub fn fit(typed: [NewReading], parts: [Part]) -> Bool {
  typed.all(it => parts.any(part => part.is_named(it.part)))
    and parts.all(part => typed.count(it => part.is_named(it.part)) <= 1)
}

// A part that isn't named is blank.
pub fn place(typed: [NewReading], parts: [Part]) -> List<Reading> {
  claim if fit(typed, parts) { are_saved_as(typed, result) }
  claim if fit(typed, parts) {
    has_a_failure(typed, parts) == result.any(it => it.is_failing())
  }

  claim if fit(typed, parts) {
    has_every_part(typed, parts) == result.all(it => it.psi is not none)
  }

  prove every part in parts {
    if typed.count(it => part.is_named(it.part)) <= 1 {
      every new in typed {
        if part.is_named(new.part) {
          typed.first_where(it => part.is_named(it.part))?.psi == new.psi
        }
      }
    }
  }

  parts.map(part => Reading { part, psi: typed.first_where(it => part.is_named(it.part))?.psi })
}

// Refuses a blank in a test with no failing reading.
pub fn whole_test(placed: List<Reading>) -> Readings {
  Readings.of(placed) else {
    blanks = placed.filter(it => it.psi is none).map(it => it.part.name).join(", ")
    fail calls.invalid(
      "Enter a reading for {blanks}. Only a test with a failing reading may leave a blank."
    )
  }
}
