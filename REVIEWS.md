# Reviews

## 9 January 2027, at ba4d790

One small bug. Nothing wrong was found in deleting a test, or in the marking.

**What was tried.** The built page in Chromium: whole tests by key, double taps on "Delete" on four sizes
of phone, a held Enter, two windows, a crew of forty, full storage, a record cut short, records saved by
three earlier releases, odd names, far time zones, widths from 320 to 1280 pixels, and a slowed processor.
Pretend sorters who mend their habits, press at random or waver at one line, and nine ways of taking a test
under unusual limits.

### Bugs

1. **On a slow device, an orange can go by before the rollers have shown its defect.**
   - **Input.** The usual settings, a window 1280 pixels wide, and Chromium's processor slowed six or eight
     times. Take a test and leave the rolling to the rollers. Orange 62 of the test with seed 1481216945
     has one green patch of 8.1%, so it's Local, and the patch starts at the far side. For a quicker look,
     give a sorter with no history a `next_seed` of 296, and watch the drill's first orange.
   - **Right answer.** The patch is well in view within 7 s. README.md says that the rollers take up to 7 s
     to show the whole peel, which is why she's only told to roll each orange herself at a pace under 7 s.
   - **What it did.** At full speed the patch was well in view after 5.1 s. Slowed six times (6 frames a
     second) that took 8.0 s, just as the orange went by. Slowed eight times (4 a second), it went by with
     the patch only about half in view. The rules didn't tell her to roll each one herself. The drill's orange
     took 9.0 s, slowed eight times on a phone's screen.

### For the owner to decide

Each was seen. They may be as you want them, but could hurt someone.

1. **Deleting her only test leaves her "Not passed",** with its date, on her report and in the crew's table.
   That's the trial run that the ticket wants gone. It's also README.md's open question.
2. **An old tab, or a rollback, replaces the whole crew.** One orange graded in the last release leaves just
   Guest. The new release then gives no warning, and has no way to bring back the copy that was set aside.
3. **Saving the limits undoes another tab's settings.** Two tabs press "Change the limits". One saves a mark
   of 95%, and the other then saves a new pace. The mark is back at 80%, and nobody is told.
4. **Two windows that save at nearly the same time lose a change.** With forty full records, an orange graded
   up to 0.2 s after a deletion in another window brought the deleted test back. At 0.4 s it didn't.
5. **She can stop a retest that's going badly,** and stays signed off, with no trace of it.
6. **With the storage full, a failed retest shows as "Not passed" in that tab alone.** She's told that it
   couldn't be saved, but any other tab has her signed off.
7. **"Start over" doesn't say that it ends a sign-off.** If she hasn't drilled and her tests are deleted, it
   says only that "The record of 0 oranges will be lost for good."
8. **Someone who mends her line goes on being told to move it.** Of 100 pretend sorters who drew it at 70% of
   the limit for five crates, 67 were still "Too strict" after six crates with no miss on scars.
9. **Wavering at just one line is often called a leaning,** as README.md says. It was for 33 of 100 pretend
   sorters, and 15 of the 100 were called "Steady".
10. **Changing one defect's limits again and again wears away the others' findings,** since only 300 oranges
    are kept. After four changes to scars, three crates apart, green had gone from 60 oranges to 30, and her
    local line there from "Too strict" to "Too early".

## 9 January 2027, a second look, at 448be25

Two small bugs. The code is the same as in the review above, so its bug and its points still stand.

**What was tried.** The built page in Chromium: presses timed from when each orange was painted, rolling and
scrolling by touch, phones upright and on their sides, other keyboards, a device with no known time zone,
blocked storage, the Back button, printing in dark mode, sorting the tables, and 500 oranges in one sitting.
The pixels of about a thousand freshly painted oranges, whose marks were all within 8% of their graded size.
Pretend sorters who overlook patches, slip now and then, or waver by a middling amount.

### Bugs

1. **On a slow device, an answer that's given in time is marked "Too slow".**
   - **Input.** The usual settings, a window 1280 pixels wide, and Chromium's processor slowed six times.
     Take a test, and click a bin 7.75 s after the orange is first painted, while the clock says "1 s left".
   - **Right answer.** It counts. The test's rules give her 8 s for each orange.
   - **What it did.** It saved 8 of 10 such answers as "Too slow", which count against her. At a pace of 3 s,
     clicks at 2.75 s lost 10 of 10, and none at full speed. Clicks with 0.4 s to spare all counted.
   - **The other end is early too.** README.md says that a press is ignored until the orange has been on the
     screen for 0.3 s. Slowed four times, 9 of 9 clicks at 0.15 s to 0.21 s were taken as her answer. At full
     speed, 3 of 9 at 0.2 s were.

2. **On a phone, "Go to the belt" leaves the orange off the screen.**
   - **Input.** A window of 390 by 664 pixels. As a new sorter, tap "See what those limits look like", scroll
     down, and tap "Go to the belt". Or, in a crew of thirteen, scroll to the last row and tap its "Drill".
   - **Right answer.** She sees the orange that she's to grade.
   - **What it did.** The drill opened scrolled to its foot. The bins could be tapped, but only the orange's
     bottom edge showed. From the crew's table, both the orange and the bins were out of sight. "Report" near
     the end of that table opened 1,575 pixels down, far below the name of whoever it was for.

### For the owner to decide

Each was seen. They may be as you want them, but could hurt someone.

1. **Scrolling on a phone can change a limit.** A swipe that starts on a slider moves it, as it does any slider
   in Chromium. One swipe down the page toward "Save the limits" took green's local limit from 18% to 12%.
   Saving doesn't say what has changed, and all thirteen sorters became "Retest due".
2. **An old pass prints just like a current one.** She passed and then failed on the same day, so she's "Not
   passed". Test 1 still prints "Passed", with that date and a line to sign. The sheet has neither the test's
   number nor her standing.
3. **Limits that were never saved are shown as the supervisor's.** Move scars' export limit to 6%, and go to
   the drill without saving. The Limits screen goes on saying that a 6% orange "still passes", while the belt
   grades by 3%. It doesn't say that they're unsaved, and on a small laptop Save is below the fold.
4. **"It takes more oranges to tell" can stay for good,** since only her latest 60 count. Of 60 pretend sorters
   with a wobble of 40% on scars, which is twice what's steady, 38 were "Not sure yet" after eleven crates.
   After thirty crates 32 were, and 24 had no advice on scars at all.
5. **Someone who overlooks patches is told that spots fool her.** Of 60 pretend sorters who judged spots well
   but missed three patches in ten, as one might who doesn't roll the orange, 28 were told that "Spots cover
   less than they seem to". Only 13 were told to see every side.
6. **On a phone on its side, a test doesn't fit the screen.** At 844 by 340 pixels it started with the bins'
   names out of sight. At 667 by 320, the clock and the top of the orange were.
7. **A tap stops the rollers for that orange,** while the button still says "Stop the rollers". So does a drag
   that lasts into the next orange, when one goes by in a test.
8. **Removing the sorter at the belt hands it to somebody else,** in every tab, and the dialog doesn't say so.
