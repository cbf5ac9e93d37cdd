import ./readings { Part, Parts }

pub table ValveKind | label: Str {
  reduced_pressure  | "Reduced pressure"
  double_check      | "Double check"
  vacuum_breaker    | "Vacuum breaker"
}

// These are only what the form suggests. The office sets each valve's own.
pub fn ValveKind.usual_parts(self) -> Parts {
  match self {
    :reduced_pressure => [
      Part { name: "Check 1", minimum: 5.0 },
      Part { name: "Check 2", minimum: 1.0 },
      Part { name: "Relief valve", minimum: 2.0 },
    ]
    :double_check => [
      Part { name: "Check 1", minimum: 1.0 },
      Part { name: "Check 2", minimum: 1.0 },
    ]
    :vacuum_breaker => [
      Part { name: "Air inlet", minimum: 1.0 },
      Part { name: "Check", minimum: 1.0 },
    ]
  }
}
