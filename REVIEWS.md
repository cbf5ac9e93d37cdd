# Reviews
Each describes the code at the commit that it names. Their four bugs have since been fixed, a good check now has its warning, and README.md lists the other gaps as limits.

## 2027-01-09, a second look at the same code (5b62b97)
I looked where the review below didn't, in scenes and with the built program in Chromium. I didn't try its three bugs again, and the code hasn't changed since. I found one more, which spoils a printout but gives no wrong answer. These showed nothing wrong:
- Data written by two earlier builds (395955d and 9698f3a), and going back to them; a journal cut short; a second server on the same folder through a link; and odd values of TZ, SITE_URL and ADMIN_EMAIL.
- Invitations that have expired, are disabled, or are sent again in other capitals.
- A test's form that's left open overnight or offline, or whose session, role, valve or gauge changes under it. Cancel and Back carried no reading to another valve.
- Two people editing one valve's parts, and dragging, adding and removing them; and correcting readings in German, French and Arabic browsers.
- Sorting and searching the valves and the log, control characters in the spreadsheet, and 200 random steps from each of seven screens.
- 30,000 tests with 2,800 checks, of which 400 were failures. The log took 1.7 s, and the other queries that I timed took 0.2 s or less.

I didn't try `stet release`, backups or a real mail relay.

### Bug
1. **A printed review breaks each customer's name and serial number into scraps of up to five letters.**
   - Input: a gauge passes 20 valves with names such as "Oakwood Elementary School" and serial numbers such as RP-2024-00872, and then fails. Print that check's screen from Chromium, on upright Letter or A4 paper with the default margins.
   - Right answer: the lists say readably which valves to retest, as they do on sideways paper. They're what SPEC.md asks of a failure, the screen has a Print button, and README.md says that they have to print together.
   - What happened: the Valve column is about 1 cm wide, beside a mostly empty Technician column. That valve takes 12 lines, "Oak / woo / d / Ele / ment / ary / Sch / ool / RP- / 2024 / -008 / 72", and is split across two pages. The 20 tests take six pages.
   - The log of tests prints in the same way. It also does this on screen in a window 1,100 to 1,200 pixels wide, such as a tablet on its side: "Oakwo / od / Elemen / tary".

### For the owner to decide
I saw each of these, and none is in the review below. Each starts afresh from that review's setup. The first three follow from NOTES.md's rules, but no page spells them out.
- **A misdated good check empties the retest list with no warning.** G has failed. The office enters its repair as August 5 in place of September 5, and A is in date at once. The form gives counts only for a failure. The test is unlocked too, so if Ann then raises it to 6.00, withdrawing the mistaken check doesn't put A back. Should the form say how many valves a good check would take off the list?
- **A recalled pass can escape through another gauge's mistaken failure.** G has failed, and the office also enters a failure of H on September 2 by 0.30. Ann moves her pass to H, and the office withdraws H's failure. A is in date, though G's failure was never withdrawn.
- **Entering a repair's check again recalls that day's retests.** G has failed, and passes on September 5. Ann then retests A with it that day, at 5.20. To fix the certificate's number, the office enters that check again and withdraws the first. A is back on the retest list.
- **A failed valve can be in date again with no retest.** Ann fails A on August 1, and Bo then enters his pass from earlier that day, which counts as the later one. Or Ann withdraws her own failed test, and July's pass counts again. The office isn't told of either.
- **A minimum that was set too low leaves its passes in date.** The office corrects A's minimum to 6.00. A stays in date on 5.20, and isn't under "Due for a test". Only its own screen has a warning.
- **Old reports can be changed without a trace.** In three renamings, the office swaps Ann's and Bo's names, and her report then names Bo as its technician. If it gives A the serial number of a replacement valve, the old report names the new valve, which is in date untested. Neither is listed as a correction.

## 2027-01-09, after "Correct the gauge" (726f850)
I read the server and the page, and tried them in scenes and with the built program in Chromium. The bugs are below. These showed nothing wrong:
- Strangers, each role and a disabled account; eight corrections at once; a killed server; lost replies; and stale dialogs for readings and gauges.
- Odd numbers, blank reasons, formulas in the spreadsheet, and extreme pages of the log.
- Printing a review of 752 tests and a retest list of 353, and scrolling them on a desk and a phone. No row was lost.
- Over 15,000 tests with 2,400 checks. The slowest query that I timed took 0.45 s.

I had no spreadsheet program, so I didn't try README.md's limit about MAR12.

Each case starts afresh from this. All dates are in 2026. Gauges G and H have good checks on June 1. Ann passed valve A with G on July 1, reading 5.20 against a minimum of 5.00. Where "G has failed", that was on September 1 by 0.30, so A needs a retest.

### Bugs
1. **Two late passes let each other in, and the valve is never retested.**
   - Input: G has failed. Ann records a pass of A at 9.00 with H on August 1, and then another with G on August 2. She corrects the first one's gauge to G.
   - Right answer: the correction is refused. NOTES.md has a late pass with G wait until the valve has been retested, and says "Correcting a gauge is no way around these rules". Either pass is refused if it's recorded with G by itself.
   - What happened: all three steps were saved. A is in date and off the retest list, though every test it has was made with G before G's failure. Nothing was withdrawn, so this isn't README.md's limit about a withdrawn retest.
   - It also works to record the August 1 pass twice with H, and correct the second and then the first to G.
2. **Correcting a failure's error lets in a late pass that was waiting.**
   - Input: G has failed. Ann records a pass of A at 9.00 with H on August 1. Correcting its gauge to G is refused, as it should be. The office then corrects the error as README.md advises: it enters September 1's failure again with 0.40, and withdraws the first. Ann tries again.
   - Right answer: it's still refused. By NOTES.md, it can't move "if it would have had to wait for a retest had it been recorded with that gauge", and it would have. G has had a failure on that day throughout, and A hasn't been retested.
   - What happened: it was saved, and A is in date on a late pass with G.
3. **A withdrawal goes through though the test's gauge has just been corrected.**
   - Input: the office opens Withdraw on Ann's test, and types the reason "Wrong gauge". Ann corrects its gauge to H. The office presses "Withdraw test", either at once or five seconds later.
   - Right answer: the press is stopped with "this has changed since you opened it", as it is when Ann corrects a reading instead. NOTES.md doesn't spell this out, but a withdrawal can't be undone, and the test is no longer the one that the office decided on.
   - What happened: the corrected test was withdrawn with no warning, and A became "Never tested".

### For the owner to decide
I saw each of these. The first two are in neither README.md nor NOTES.md.
- **Choosing the wrong gauge in the dialog can be final.** H failed on September 1 by 0.30, and passed on September 5. The dialog offers it as plain "H", with no warning. Ann saves it by mistake, and her pass is recalled and locked. She can't move it back to G, so the office has to withdraw it, and it loses its number. Should the dialog warn her first?
- **A reloaded form keeps its readings, but not a date or a gauge that it started with.** Ann types readings on October 1, and the tab reloads 16 hours later. The readings are back under October 2, with no notice. Likewise, G becomes another gauge if she has meanwhile recorded a test with that one.
- **A technician can dodge a failure that they hear of first.** Ann moves her test to H, and the office then enters G's failure. A stays in date, and the change shows only on the test's report.
- **While a failure is withdrawn, a valve can leave the retest list for good.** G has failed, and the office withdraws that to enter it again with 0.40. In between, Ann enters a pass with G on August 1. Or she moves her test to H, whose own failure was entered by mistake and withdrawn. Either way, A ends up in date.
- **A late pass outlives the retest that let it in.** G has failed. Ann records a retest with H, enters a pass with G on August 1, and withdraws the retest. A is in date.
- **A pass that was really made with an out-of-use gauge goes on counting.** H failed on June 20. Ann's correction to H is refused, A stays in date under G, and the office isn't told. This is NOTES.md's second open question.
- **A locked test can't move to the sound gauge that really made it,** so the customer's printed report is replaced by one with a new number. This is NOTES.md's first open question.
- **Names can look the same on reports.** "Ann B" was accepted beside the same name with two spaces, and "ann" beside the same name with a Cyrillic "а".

### What's called proved
The claims on what's accepted share three unproved helpers with the code: `entries.fit`, `verdicts.is_freed` and `Test.gauge_correction_count`. In a copy, I made the first refuse every test, the second refuse every move, and the third count the wrong corrections. The claims of `record`, `correct`, `correct_gauge` and `place` were still proved. README.md now says what's only tested there.
