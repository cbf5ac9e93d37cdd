# Notes

## Rules that always hold
### Who may do what
Nobody joins without an invitation. Everyone who is signed in sees all the valves, gauges, tests and checks, and nobody else sees any.

| | Technician | Office | Admin |
|-|-|-|-|
| Record a test, in their own name | yes | no | yes |
| Correct a test's readings or gauge | their own | no | their own |
| Withdraw a test | their own | any | any |
| Record or withdraw a gauge check | no | yes | yes |
| Add, edit or retire valves and gauges, and set a valve's parts | no | yes | yes |
| See email addresses, and invite, rename or disable technicians | no | yes | yes |
| Give roles | no | no | yes |

This goes by someone's role today, so a technician who moves to the office can't correct their old tests.

### The record
- Only the office records gauge checks.
- Nobody can alter another person's reading, or record one in their name.
- No invitation or renaming gives someone another person's name, whatever the capitals or the spaces at its ends. Invited and disabled people count, and the refusal suggests adding an initial.
- No test or check is ever deleted. A mistake is corrected or withdrawn, with a reason, and what it said before stays on show.
- A correction is saved whole or not at all. It can't blank a reading, or leave a blank in a test with no failing reading.
- Correcting a test's gauge never changes its number, date, valve, technician, parts or readings.
- Every gauge that a test has named stays on its report, with the reason for each change.
- No test is withdrawn over a correction that whoever withdraws it hasn't been shown. Any correction stops the next press, even one that's changed back, and they can then press again.
- A check or a withdrawal names whoever made it.
- Nothing is dated in the future.

### Parts
- A valve has one to four parts, in order. Each has its own minimum, and a name of 1 to 40 characters that no other part of that valve has, whatever the capitals or the spaces at its ends.
- A test has one gauge, one date and a reading for each of its valve's parts. It keeps the names and minimums that it was recorded with.
- Only a test with a failing reading may leave others blank, which are shown as "Not taken".
- A reading that was typed for one part is never saved for another.
- Changing a valve's parts changes no saved test's result, and takes no valve off the retest list.

### Passing
- A test passes only if every one of its parts was read, and was at or above its minimum. The pass lasts for a year.
- A test's *closest reading* is the one with the lowest margin above its minimum, or the first in order on a tie. That margin is the test's.
- When a gauge fails a check, every test that it made since its last good check on an earlier day is reexamined, or from its first test if there's none. A good check on the failure's own day never shortens that.
- That includes tests on the day of that good check and on the day of the failure, since records have dates and not times.
- Tests made after the failed check, before the office heard of it, are reexamined too, up to the gauge's next good check.
- The order in which one day's checks were entered never changes which tests from earlier days are recalled.
- A pass survives only if every one of its margins is more than the error found. If one is equal, it's recalled.
- The error counts against every pass, whether the gauge read high or low. The office enters its size.
- A failed test never becomes a pass because of a gauge's error.
- A valve is on the retest list if its latest test is a recalled pass, and it's on that list once. An earlier pass doesn't cover it, since the recalled reading may really have been a failure.
- The count before saving a good check is how many valves then leave the retest list, if nothing else is saved in between.
- While a valve needs a retest or is failed, a pass that would become its latest test is refused if a failure dated after that pass's day would reexamine it. This binds admins too. The paperwork can be entered once the valve has been retested.
- A gauge that has failed is out of use until it has a good check. No pass is accepted from it for those days, and no test with a failing reading is refused for that reason. It's a failed test like any other, and is reexamined.
- Nobody gets a valve off the retest list by raising a reading. A reexamined test is *locked*: none of its readings can be raised, even one that isn't the closest, no blank can be filled, and only the office or an admin can withdraw it.
- Withdrawing a failure never lets anyone raise or fill in a reading that it had locked. It still locks the tests that it reaches, apart from those recorded after the withdrawal.
- Correcting a gauge is no way around these rules:
  - A locked test can only move to a gauge with which it's still locked, and a recalled pass to one with which it's still recalled. For a sound gauge, the office withdraws the test, and it's recorded again.
  - A pass can't move to a gauge that was out of use on its day. It counts under its old gauge until it's withdrawn, which the refusal asks for. A test with a failing reading can move.
  - No correction of a gauge brings a valve to rest on late passes. It's refused, on any of the valve's tests and for admins too, if the valve would then rest on them and doesn't already.
    - A pass is *late* if it stands, and is reached by a failure that's dated after its day and was entered before the test. That failure counts whenever it was withdrawn, even if that was before the pass was recorded.
    - A valve *rests on late passes* if its latest test is a late pass, and its latest test that isn't one is recalled or failed.

## Other rules that a user would notice
- Pressures are in psi, to two decimal places, from 0 to 200. Dates begin in 2000.
- A new valve's form suggests its kind's usual parts until one is typed in, added, removed or moved. When editing a valve, a button fills them in, and choosing a kind doesn't.
  - Reduced pressure: Check 1 at 5.00, Check 2 at 1.00, Relief valve at 2.00.
  - Double check: Check 1 at 1.00, Check 2 at 1.00.
  - Vacuum breaker: Air inlet at 1.00, Check at 1.00.
- A valve or a test that was saved before there were parts has one, named "Reading", with the minimum that it had.
- A part is known by its name, whatever the capitals or the spaces at its ends. So a part that's given another name is a new part.
- If the office changes the parts while a test's form is open, what was typed stays with its part's name. A reading whose part has gone stays on the form, which says that it won't be saved. A test that's sent with such a part is refused.
- A test is held to the parts and minimums that its valve has when it's saved, even if it's entered late.
- While a valve's latest test is a pass that counts, its screen warns of each of today's parts that the test lacks or that read below today's minimum, even if the valve is overdue or retired. Its status stays as it is.
- A report marks each part that failed, and each other whose margin is no more than the error that reexamines the test, even if the test failed. No error reexamines a withdrawn test.
- Tables, their sorting, the chart, the retest list and the spreadsheet use a test's closest reading, and name its part. Counts are of tests and valves.
- A pass is good through the same date a year later, or February 28 for one on February 29. A valve is "due soon" from 30 days before that. A gauge's check falls due in the same way.
- A valve that's failed, recalled or never tested is due "Now", which sorts as today.
- "Today" is the date in the server's time zone.
- Of two tests on one day, the one recorded later counts as later.
- If a gauge is repaired on a later day than it failed, a test on the repair's day is reexamined just if it was recorded before the good check was.
- A test can be entered late, for a day before its gauge failed, unless it's a pass that has to wait for a retest. It's reexamined at once.
- If several failed checks reach one test, it has to survive the largest error.
- A valve leaves the retest list when it has a newer test. If that one fails, the valve is listed as failed instead.
- A withdrawn test or check counts toward no result, and can't be brought back. Withdrawing a failed check restores the passes that it recalled.
- A withdrawn failure reaches as far as it would if it still counted, so a good check that's entered or withdrawn later moves its lock too.
- Where only a withdrawn failure locks a test, the app doesn't say that its gauge has failed, but that the office can withdraw the test so that it can be recorded again. That's so even if the failure was entered for the wrong gauge.
- A correction changes either the readings, with one reason for them all, or the gauge. For the wrong valve or date, withdraw the test and record it again. A report has both kinds in one list, in the order that they were made.
- A test's gauge is corrected to another that's in service, even if its valve or its old gauge is retired. The test is then the new gauge's everywhere, so a failure that's already saved reexamines it at once. If it's the last that its technician recorded, their next form starts with the new gauge.
- A gauge's correction is refused if the gauge was corrected elsewhere after the dialog opened, even if it was changed back, until the dialog is opened again. A correction of the readings doesn't stop it.
- A report shows the valve's details, the gauges' serial numbers and the technician's name as they are today, and says so if a later test has replaced it.
- Technicians can't set their own names. Someone in the office can, and only an admin renames anyone else who isn't a technician.
- Names that are already shared stay, and block nothing else, such as sending an invitation again. Adding an admin at start-up is never refused over a name. Withdrawing an invitation frees its name.
- The office decides from the certificate whether a gauge has failed. The app has no tolerance of its own, and a small error noted on a good check recalls nothing.
- A failed check needs an error above zero.
- Once a good check has its date, its form warns how many valves saving it would take off the retest list, if any, and asks for the date and the gauge to be checked. It can still be saved, since certificates arrive late.
- A gauge whose yearly check is overdue, or that has never had one, may be used, with a warning. If it later fails, those tests are reexamined.
- No two valves share a serial number, and nor do two gauges, whatever the capitals.
- "Which valve?" offers eight at most: one whose whole serial number was typed, and then the most urgent.
- The log of tests refuses a search and filters of over 30,000 bytes, which is more than 600 ticked boxes.
- On upright paper and at any width of screen, ordinary words and serial numbers stay whole in every table. Only a far longer one breaks, nothing is cut off, and no printed row is split between pages.
- A phone number is a link to call, unless it has an extension or other words.
- A retired valve or gauge keeps its history, and takes no new tests. A retired valve is never due, and isn't on the retest list. A retired gauge can still be checked.
