# Notes

## Open questions
The brief leaves these open. Each has the answer that the app gives today, which is the one that's safer for the drinking water.

1. **Does an earlier pass cover a valve whose latest pass is recalled?** No. The recalled reading may really have been a failure, so the valve is retested.
2. **Is a test on the very day of the last good check reexamined?** Yes. Records have dates and not times, so it may have come after the check. So is any test on the day of the failure.
3. **What about tests made after the failed check, before the office heard of it?** They're reexamined too, up to the gauge's next good check.
4. **Does it matter whether the gauge read high or low?** No. The office enters the size of the error, and it counts against every pass.
5. **Who decides that a gauge has failed?** The office, from the certificate. The app has no tolerance of its own, and a small error noted on a good check recalls nothing.
6. **May a gauge be used if its own yearly check is overdue, or it has never had one?** Yes, with a warning. If it later fails, those tests are reexamined.

## Rules that always hold
### Who may do what
Nobody joins without an invitation. Everyone who is signed in sees all the valves, gauges, tests and checks, and nobody else sees any.

| | Technician | Office | Admin |
|-|-|-|-|
| Record a test, in their own name | yes | no | yes |
| Correct a reading | their own | no | their own |
| Withdraw a test | their own | any | any |
| Record or withdraw a gauge check | no | yes | yes |
| Add, edit or retire valves and gauges | no | yes | yes |
| See email addresses, and invite, rename or disable technicians | no | yes | yes |
| Give roles | no | no | yes |

### The record
- Only the office records gauge checks.
- Nobody can alter another person's reading, or record one in their name.
- No test or check is ever deleted. A mistake is corrected or withdrawn, with a reason, and what it said before stays on show.
- Nothing is dated in the future.

### Passing
- A reading at or above the valve's minimum passes, and the pass lasts for a year.
- When a gauge fails a check, every test that it made since its last good check on an earlier day is reexamined, or from its first test if there's none. A good check on the failure's own day never shortens that.
- The order in which one day's checks were entered never changes which tests from earlier days are recalled.
- A pass survives only if its margin above the minimum is more than the error found. If they're equal, it's recalled.
- A failed test never becomes a pass because of a gauge's error.
- A valve is on the retest list if its latest test is a recalled pass, and it's on that list once.
- A gauge that has failed can't be used until it has a good check.
- Nobody gets a valve off the retest list by raising its reading: a reexamined reading can only be lowered, and only the office can withdraw it.

## Other rules that a user would notice
- Pressures are in psi, to two decimal places, from 0 to 200. Dates begin in 2000.
- Each valve has its own minimum, which the office sets. A test keeps the minimum that the valve had when it was recorded.
- A pass is good through the same date a year later, or February 28 for one on February 29. A valve is "due soon" from 30 days before that. A gauge's check falls due in the same way.
- "Today" is the date in the server's time zone.
- Of two tests on one day, the one recorded later counts as later.
- A test can be entered late, for a day before its gauge failed. It's reexamined at once.
- If several failed checks reach one test, it has to survive the largest error.
- A valve leaves the retest list when it has a newer test. If that one fails, the valve is listed as failed instead.
- A withdrawn test or check counts for nothing, and can't be brought back. Withdrawing a failed check restores the passes that it recalled.
- A correction changes only the reading. For the wrong valve, gauge or date, withdraw the test and record it again.
- A report shows the valve's details and the technician's name as they are today, and says so if a later test has replaced it.
- A failed check needs an error above zero.
- No two valves share a serial number, and nor do two gauges, whatever the capitals.
- A retired valve or gauge keeps its history, and takes no new tests. A retired valve is never due, and isn't on the retest list. A retired gauge can still be checked.
