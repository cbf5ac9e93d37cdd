# Notes

## Open questions
- Should a late test with a gauge that has since failed take a valve off the retest list? A recalled reading can't be raised, but a technician can record a higher one as a new test, dated from the recalled one's day up to the day before the failure. If its margin survives the error, the valve leaves the list, and both tests stay on show. That follows from the rules below on late tests and newer tests, so it's allowed for now. Refusing it would also refuse honest late paperwork.

## Rules that always hold
### Who may do what
Nobody joins without an invitation. Everyone who is signed in sees all the valves, gauges, tests and checks, and nobody else sees any.

| | Technician | Office | Admin |
|-|-|-|-|
| Record a test, in their own name | yes | no | yes |
| Correct a reading | their own | no | their own |
| Withdraw a test | their own | any | any |
| Record or withdraw a gauge check | no | yes | yes |
| Add, edit or retire valves and gauges | no | yes | yes |
| See email addresses, and invite, rename or disable technicians | no | yes | yes |
| Give roles | no | no | yes |

### The record
- Only the office records gauge checks.
- Nobody can alter another person's reading, or record one in their name.
- No test or check is ever deleted. A mistake is corrected or withdrawn, with a reason, and what it said before stays on show.
- A check or a withdrawal names whoever made it.
- Nothing is dated in the future.

### Passing
- A reading at or above the valve's minimum passes, and the pass lasts for a year.
- When a gauge fails a check, every test that it made since its last good check on an earlier day is reexamined, or from its first test if there's none. A good check on the failure's own day never shortens that.
- That includes tests on the day of that good check and on the day of the failure, since records have dates and not times.
- Tests made after the failed check, before the office heard of it, are reexamined too, up to the gauge's next good check.
- The order in which one day's checks were entered never changes which tests from earlier days are recalled.
- A pass survives only if its margin above the minimum is more than the error found. If they're equal, it's recalled.
- The error counts against every pass, whether the gauge read high or low. The office enters its size.
- A failed test never becomes a pass because of a gauge's error.
- A valve is on the retest list if its latest test is a recalled pass, and it's on that list once. An earlier pass doesn't cover it, since the recalled reading may really have been a failure.
- A gauge that has failed can't be used until it has a good check.
- Nobody gets a valve off the retest list by raising its reading: a reexamined reading can only be lowered, and only the office can withdraw it.

## Other rules that a user would notice
- Pressures are in psi, to two decimal places, from 0 to 200. Dates begin in 2000.
- Each valve has its own minimum, which the office sets. A new valve's form suggests its kind's usual one until one is typed. A test keeps the minimum that the valve had when it was recorded.
- A pass is good through the same date a year later, or February 28 for one on February 29. A valve is "due soon" from 30 days before that. A gauge's check falls due in the same way.
- A valve that's failed, recalled or never tested is due "Now", which sorts as today.
- "Today" is the date in the server's time zone.
- Of two tests on one day, the one recorded later counts as later.
- A test can be entered late, for a day before its gauge failed. It's reexamined at once.
- If several failed checks reach one test, it has to survive the largest error.
- A valve leaves the retest list when it has a newer test. If that one fails, the valve is listed as failed instead.
- A withdrawn test or check counts for nothing, and can't be brought back. Withdrawing a failed check restores the passes that it recalled.
- A correction changes only the reading. For the wrong valve, gauge or date, withdraw the test and record it again.
- A report shows the valve's details and the technician's name as they are today, and says so if a later test has replaced it.
- Technicians can't set their own names. Someone in the office can, and only an admin renames anyone else who isn't a technician.
- The office decides from the certificate whether a gauge has failed. The app has no tolerance of its own, and a small error noted on a good check recalls nothing.
- A failed check needs an error above zero.
- A gauge whose yearly check is overdue, or that has never had one, may be used, with a warning. If it later fails, those tests are reexamined.
- No two valves share a serial number, and nor do two gauges, whatever the capitals.
- "Which valve?" offers eight at most: one whose whole serial number was typed, and then the most urgent.
- The log of tests refuses a search and filters of over 30,000 bytes, which is more than 600 ticked boxes.
- A phone number is a link to call, unless it has an extension or other words.
- A retired valve or gauge keeps its history, and takes no new tests. A retired valve is never due, and isn't on the retest list. A retired gauge can still be checked.
