// Pressures, in pounds per square inch. They're exact decimals, so a tie is really a tie.

pub type Psi = Decimal(2)
pub type Pressure = Psi where 0 <= it <= 200, "Enter a pressure from 0 to 200 psi."

pub fn passes(reading: Pressure, minimum: Pressure) -> Bool { reading >= minimum }

// How far a reading is above the minimum, which is negative if it's below.
pub fn margin(reading: Pressure, minimum: Pressure) -> Psi { reading - minimum }

// Whether a pass still holds if its gauge was off by `error`.
pub fn survives(reading: Pressure, minimum: Pressure, error: Pressure) -> Bool {
  margin(reading, minimum) > error
}
