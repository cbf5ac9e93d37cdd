// The office's dates. Tests and checks both come round once a year.
import calls
import time
import time { Date }
import server/backend { Now, ServerZone }

pub type Timing = in_date | due_soon | overdue

const days_of_notice = 30

pub fn today(now: Now, zone: ServerZone) -> Date { zone.to_local(now).date }

pub fn check_has_come(day: Date, today: Date) {
  claim fails == (day > today)

  if day > today {
    fail calls.invalid("That date is in the future.", field: "day")
  }
}

// The last day that something done on `day` is good for.
pub fn year_after(day: Date) -> Date {
  claim result.year == day.year + 1 and result.month == day.month
  claim result.day == day.day or (day.month == 2 and day.day == 29 and result.day == 28)

  day.plus_months(12) else panic("no record is dated in the future")
}

pub fn timing(due_on: Date, today: Date) -> Timing {
  // The 30 is NOTES.md's, and is written out so that a slip in the constant is caught.
  claim (result is :overdue) == (today > due_on)
  claim (result is :due_soon) == (0 <= due_on.day_number() - today.day_number() <= 30)

  if today > due_on { return :overdue }
  if time.days_between(today, due_on) <= days_of_notice { :due_soon } else { :in_date }
}
