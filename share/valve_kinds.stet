import ./pressure { Pressure }

// The usual minimum is only what the form suggests. The office sets each valve's own.
pub table ValveKind | label: Str         | usual_minimum: Pressure {
  reduced_pressure  | "Reduced pressure" | 2.0
  double_check      | "Double check"     | 1.0
  vacuum_breaker    | "Vacuum breaker"   | 1.0
}
