// Pressures, in pounds per square inch. They're exact decimals, so a tie is really a tie.

pub type Psi = Decimal(2)
pub type Pressure = Psi where 0 <= it <= 200, "Enter a pressure from 0 to 200 psi."
