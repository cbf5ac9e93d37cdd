pub const usual_parts: List<Part> = [
  Part { name: "Check 1", minimum: 5.0 },
  Part { name: "Check 2", minimum: 1.0 },
  Part { name: "Relief valve", minimum: 2.0 },
]

// Readings of a reduced pressure valve's usual parts, in their order.
pub fn usual(pressures: [Pressure?]) -> Readings {
  taken = List.filled_by(pressures.size, i => Reading { part: usual_parts[i], psi: pressures[i] })
  Readings.of(taken) else panic("those aren't a whole test")
}

test "a test passes only if every reading is at or above its own minimum" {
  expect pass(usual([5.0, 1.0, 2.0]))
  expect not pass(usual([4.99, 9.0, 9.0]))
  expect not pass(usual([9.0, 0.99, 9.0]))
  expect not pass(usual([9.0, 9.0, 1.99]))
  expect not pass([Reading { part: usual_parts[0], psi: none }])
}

test "only a test with a failing reading may leave a blank" {
  blank = Reading { part: usual_parts[1], psi: none }
  first = Reading { part: usual_parts[0], psi: each(none, 4.99, 5.0) }
  expect (Readings.of([first, blank]) is not none) == (first.psi == 4.99)
  expect Readings.of([]) is none
}

test "the closest reading has the lowest margin, and is the first on a tie" {
  expect closest(usual([5.3, 2.0, 3.0])) == (usual_parts[0], 5.3)
  expect closest(usual([8.0, 1.2, 2.1])) == (usual_parts[2], 2.1)
  expect closest(usual([6.0, 1.5, 2.5])) == (usual_parts[1], 1.5)
  expect closest(usual([5.0, 1.0, 2.0])) == (usual_parts[0], 5.0)
  expect closest(usual([none, 0.5, 1.0])) == (usual_parts[2], 1.0)
}

test "readings are raised if any one is higher, or fills a blank" {
  was = usual([4.0, 1.5, none])
  expect not are_raised(was, was) and not are_raised(was, usual([3.0, 1.0, none]))
  expect are_raised(was, usual([3.0, 1.51, none]))
  expect are_raised(was, usual([4.0, 1.5, 0.0]))
}
