# Notes

## Rules that always hold
A name in brackets is a rule of `State.rules`. Its condition is the function of that name in src/rules.stet, and its tests are under that name in src/state.tests.

### Who may do what
Nobody joins without an invitation. Everyone who is signed in sees all the valves, gauges, tests and checks, and nobody else sees any. The rest goes by someone's role today, so a technician who moves to the office can't correct their old tests.

| | Technician | Office | Admin | Rule |
|-|-|-|-|-|
| Record a test, in their own name | yes | no | yes | [`new_tests_are_own`] |
| Correct a test's readings or gauge | their own | no | their own | [`altered_tests_are_own`, `office_sets_no_reading`] |
| Withdraw a test | their own | any | any | [`altered_tests_are_own`] |
| Record or withdraw a gauge check | no | yes | yes | [`office_records_checks`] |
| Add, edit or retire valves and gauges | no | yes | yes | [`office_keeps_stock`] |
| Rename people | nobody | technicians and themselves | anyone | [`office_sets_names`] |
| See email addresses, and invite or disable technicians | no | yes | yes | |
| Give roles | no | no | yes | |

### The record
- No invitation or renaming gives someone the name of another, even one who's invited or disabled. The refusal suggests adding an initial. [`names_stay_apart`]
- No test or check is ever deleted. A mistake is corrected or withdrawn, with a reason, and what it said before stays on show. A withdrawn record counts toward no result, and can't be brought back. [`checks_are_kept`, `tests_are_kept`]
- A correction changes either a test's readings or its gauge, and nothing else, so a test of the wrong valve or date is withdrawn and recorded again. A correction is saved whole or not at all, and can't blank a reading. [`tests_are_kept`]
- No test is withdrawn over a correction that whoever withdraws it hasn't been shown. Any correction stops the next press, even one that's changed back.
- A check or a withdrawal names whoever made it. [`records_are_signed`]
- Records are numbered in the order of entry. Of two on one day, the one entered later counts as later. [`numbers_rise`]
- A retired valve or gauge keeps its history, and takes no new tests. [`nothing_retired_is_used`]
- Nothing is dated in the future. [`days_have_come`]

### Parts
- A valve has one to four parts, in order. Each has its own minimum, and a name of 1 to 40 characters that no other part of that valve has. [`parts_are_named_apart`]
- A test has one gauge, one date and a reading for each part that its valve has when it's saved. It keeps those names and minimums, so changing a valve's parts changes no result, and takes no valve off the retest list. [`parts_are_copied`]
- A test passes only if every part was read, and was at or above its minimum. Only a test with a failing reading may leave others blank, which are shown as "Not taken".
- A reading that was typed for one part is never saved for another.

### After a gauge fails
- **Reach.** A failure reexamines its gauge's tests back to the day of its last good check on an earlier day, or to its first test, and on to its next good check. So the order in which one day's checks were entered never changes which tests from earlier days are recalled, and a good check on the failure's own day clears no test up to that day. A test on the day of a later repair is reexamined just if it was recorded before that good check was.
- **Recall.** A reexamined pass stands only if every margin is more than the largest error that reaches it, whether the gauge read high or low. Otherwise it's recalled. A failed test never becomes a pass because of an error.
- **The retest list** has each valve in service whose latest test is a recalled pass, once. An earlier pass doesn't cover it, and any newer test takes it off, even a failed one.
- **The good check's warning.** Once a good check has its date, its form warns of just how many valves would leave the retest list, if any, and asks for the date and the gauge to be checked. It can still be saved, since certificates arrive late.
- **Out of use.** A gauge is out of use on a day if its last check by then is a failure. No pass for that day is recorded with it or moved to it, and no test with a failing reading is refused for that reason. [`passes_had_fit_gauges`]
- **The lock.** A reexamined test is *locked*: none of its readings can be raised, no blank can be filled, and only the office or an admin can withdraw it. Withdrawing a failure restores its passes, but it still locks the tests that were recorded by then, as far as it would reach if it still counted. [`locks_hold`, `withdrawals_are_placed`]
- **Recording paperwork.** *Paperwork* is a new test that a later day's failure already reexamines. If it's a pass that would become the latest test of a recalled or failed valve, it's refused until the valve has been retested, even from an admin. Other paperwork is saved, and reexamined at once. [`paperwork_waits`]
- **Moving a locked test.** Its gauge can only be corrected to one with which it's still locked, and still recalled if it was. For a sound gauge, the office withdraws the test, and it's recorded again. [`no_move_frees_a_test`]
- **Moving onto late passes.** Correcting the gauge of any of a valve's tests is refused, even from an admin, if the valve would then rest on late passes and doesn't already. [`no_move_rests_on_late_passes`]
  - A pass is *late* if it stands, and is reached by a failure that's dated after its day and was entered before the test. That failure counts whenever it was withdrawn.
  - A valve *rests on late passes* if its latest test is a late pass, and its latest test that isn't one is recalled or failed.

## Other rules that a user would notice
### Values and dates
- Pressures are in psi, to two decimal places, from 0 to 200. Dates begin in 2000.
- Names of people and parts, and serial numbers, are compared without their capitals or the spaces at their ends. No two valves share a serial number, and nor do two gauges.
- A pass is good through the same date a year later, or February 28 for one on February 29. A valve is "due soon" from 30 days before that. A gauge's check falls due in the same way.
- A valve that's failed, recalled or never tested is due "Now", which sorts as today. A retired valve is never due.

### People
- People who already share a name may keep it, and adding an admin at start-up is never refused over one. Withdrawing an invitation frees its name.

### Valves
- A new valve's form suggests its kind's usual parts until one is typed in, added, removed or moved. When editing a valve, a button fills them in, and choosing a kind doesn't.
  - Reduced pressure: Check 1 at 5.00, Check 2 at 1.00, Relief valve at 2.00.
  - Double check: Check 1 at 1.00, Check 2 at 1.00.
  - Vacuum breaker: Air inlet at 1.00, Check at 1.00.
- A valve or a test that was saved before there were parts has one, named "Reading", with the minimum that it had.
- While a valve's latest test is a pass that counts, its screen warns of each of today's parts that the test lacks or that read below today's minimum, even if the valve is overdue or retired.
- A phone number is a link to call, unless it has an extension or other words.

### Gauges and checks
- The office decides from the certificate whether a gauge has failed, and the app has no tolerance of its own. A failure needs an error above zero, and an error on a good check recalls nothing.
- The form for a failure warns if that day already has a good check, which has to be recorded again afterwards if it followed the repair.
- A gauge whose yearly check is overdue, or that has never had one, may be used, with a warning. A retired gauge can still be checked.

### Recording and correcting tests
- "Which valve?" offers eight at most: one whose whole serial number was typed, and then the most urgent.
- A test's form starts with the gauge that its technician's last test now names.
- If the office changes the parts while a test's form is open, what was typed stays with its part's name. A reading whose part has gone stays on the form, which says that it won't be saved. A test that's sent with such a part is refused.
- A test's gauge is corrected to another that's in service, even if its valve or its old gauge is retired. The test is then the new gauge's everywhere, so a failure that's already saved reexamines it at once.
- A gauge's correction is refused if the gauge was corrected elsewhere after the dialog opened, even if it was changed back, until the dialog is opened again. A correction of the readings doesn't stop it.
- Where only a withdrawn failure locks a test, the app doesn't say that its gauge has failed, but that the office can withdraw the test so that it can be recorded again.

### Reports and tables
- A test's *closest reading* has the lowest margin, or is the first in order on a tie. Tables, their sorting, the chart, the retest list and the spreadsheet use it, and name its part.
- A report marks each part that failed, and each other whose margin is no more than the error that reexamines the test, even if the test failed. No error reexamines a withdrawn test.
- A report has the valve's details as they are today, lists both kinds of correction in the order that they were made, and says so if a later test has replaced it.
- The log of tests refuses a search and filters of over 30,000 bytes, which is more than 600 ticked boxes.
- On upright paper and at any width of screen, ordinary words and serial numbers stay whole in every table. Only a far longer one breaks, nothing is cut off, and no printed row is split between pages.
