// The results that the server works out, and how the page words and colors them.

// What a test counts for, given all that's known about its gauge. A pass that has been reexamined
// either stands or is recalled.
pub table Verdict | label: Str      | tone: Literal {
  passed          | "Pass"          | "success"
  stands          | "Pass stands"   | "success"
  recalled        | "Pass recalled" | "danger"
  failed          | "Fail"          | "warning"
  withdrawn       | "Withdrawn"     | "muted"
}

pub type CheckResult = good | failed

pub table Condition | label: Str          | tone: Literal {
  failed            | "Failed, don't use" | "danger"
  unchecked         | "Never checked"     | "warning"
  overdue           | "Check overdue"     | "warning"
  due_soon          | "Check due soon"    | "primary"
  accurate          | "Accurate"          | "success"
  retired           | "Retired"           | "muted"
}

// Where a valve stands today, with the most urgent first.
pub table Status | label: Str     | tone: Literal {
  retest         | "Needs retest" | "danger"
  failed         | "Failed"       | "warning"
  overdue        | "Overdue"      | "warning"
  untested       | "Never tested" | "warning"
  due_soon       | "Due soon"     | "primary"
  in_date        | "In date"      | "success"
  retired        | "Retired"      | "muted"
}
