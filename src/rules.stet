// How one saved row may change, for the rules in state.stet. `before` is none for a row that's
// being added, and `after` for one that's being deleted.
import time
import time { Date }
import ./records { Check }

// A rule can't know the server's time zone, so this goes by the one that's furthest ahead. The
// mutations use the office's own date.
pub fn has_come(day: Date, now: Moment) -> Bool { day <= time.date(now + 14h) }

pub fn is_check_kept(before: Check?, after: Check?) -> Bool {
  was = before else return true
  after is some(check)
    and check == Check { ..was, withdrawal: check.withdrawal }
    and (was.withdrawal is none or check == was)
}
