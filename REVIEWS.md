# Reviews

## 9 January 2027, at ba4d790

One small bug. Nothing wrong was found in deleting a test, or in the marking.

**What was tried.** The built page in Chromium: whole tests by key, double taps on "Delete" on four sizes
of phone, a held Enter, two windows, a crew of forty, full storage, a record cut short, records saved by
three earlier releases, odd names, far time zones, widths from 320 to 1280 pixels, and a slowed processor.
Pretend sorters who mend their habits, press at random or waver at one line, and nine ways of taking a test
under unusual limits.

### Bugs

1. **On a slow device, an orange can go by before the rollers have shown its defect.**
   - **Input.** The usual settings, a window 1280 pixels wide, and Chromium's processor slowed six or eight
     times. Take a test and leave the rolling to the rollers. Orange 62 of the test with seed 1481216945
     has one green patch of 8.1%, so it's Local, and the patch starts at the far side. For a quicker look,
     give a sorter with no history a `next_seed` of 296, and watch the drill's first orange.
   - **Right answer.** The patch is well in view within 7 s. README.md says that the rollers take up to 7 s
     to show the whole peel, which is why she's only told to roll each orange herself at a pace under 7 s.
   - **What it did.** At full speed the patch was well in view after 5.1 s. Slowed six times (6 frames a
     second) that took 8.0 s, just as the orange went by. Slowed eight times (4 a second), it went by with
     the patch only about half in view. The rules didn't tell her to roll each one herself. The drill's orange
     took 9.0 s, slowed eight times on a phone's screen.

### For the owner to decide

Each was seen. They may be as you want them, but could hurt someone.

1. **Deleting her only test leaves her "Not passed",** with its date, on her report and in the crew's table.
   That's the trial run that the ticket wants gone. It's also README.md's open question.
2. **An old tab, or a rollback, replaces the whole crew.** One orange graded in the last release leaves just
   Guest. The new release then gives no warning, and has no way to bring back the copy that was set aside.
3. **Saving the limits undoes another tab's settings.** Two tabs press "Change the limits". One saves a mark
   of 95%, and the other then saves a new pace. The mark is back at 80%, and nobody is told.
4. **Two windows that save at nearly the same time lose a change.** With forty full records, an orange graded
   up to 0.2 s after a deletion in another window brought the deleted test back. At 0.4 s it didn't.
5. **She can stop a retest that's going badly,** and stays signed off, with no trace of it.
6. **With the storage full, a failed retest shows as "Not passed" in that tab alone.** She's told that it
   couldn't be saved, but any other tab has her signed off.
7. **"Start over" doesn't say that it ends a sign-off.** If she hasn't drilled and her tests are deleted, it
   says only that "The record of 0 oranges will be lost for good."
8. **Someone who mends her line goes on being told to move it.** Of 100 pretend sorters who drew it at 70% of
   the limit for five crates, 67 were still "Too strict" after six crates with no miss on scars.
9. **Wavering at just one line is often called a leaning,** as README.md says. It was for 33 of 100 pretend
   sorters, and 15 of the 100 were called "Steady".
10. **Changing one defect's limits again and again wears away the others' findings,** since only 300 oranges
    are kept. After four changes to scars, three crates apart, green had gone from 60 oranges to 30, and her
    local line there from "Too strict" to "Too early".
