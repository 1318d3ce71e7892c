# Grading Oranges by Eye

This is a drill for sorters in a citrus packhouse. It rolls oranges past a sorter, with scars, green
patches and odd shapes, and she puts each in one of three bins: Export, Local or Juice. From her
choices it estimates where she draws each line, how steadily, and whether scattered spots fool her.
So it can tell being too strict from being inconsistent, which need different cures. A timed test
then lets her supervisor sign her off.

It's a web page with no server, written in Stet, and it keeps every record in the browser.

## Starting it

Run the first of these in this folder, and open its address.

    stet run     # serves the page at http://127.0.0.1:8080, and needs Node 22.15 or later
    stet prove   # proves the claims, which are rules that the compiler checks for every input
    stet test    # runs the tests, some of them in Chromium

## The words it uses

- There are three **defects.** Scars and green are shares of the whole peel, and shape is how far
  the longest diameter exceeds the shortest. Scars and green come in two **patterns,** one patch or
  spots.
- The supervisor sets two **limits** for each defect: the most for Export, and the most for Local.
  An orange that's exactly at a limit is within it. The **settings** are those limits, the test's
  **pace** in seconds for each orange, and its pass **mark.**
- A sorter has two **lines** of her own for each defect: where she stops exporting, and where she
  starts juicing. At each she **keeps** an orange or **sends it down.** She has **crossed** a line
  once she has done both.
- The page estimates a **figure** for each line, with a **range** where it probably is. A line
  that's off its limit is a **leaning,** either strict or lenient. Her **wobble** is how widely her
  calls waver around her lines.
- The **findings** give a **verdict** on each line, on her steadiness, and on whether spots fool
  her. It's "Too early" until she has judged enough, and "Not sure yet" if her choices point to
  nothing else. A **fault** is a leaning, being inconsistent or being fooled.
- The **crew** is everybody who uses this device. The sorter who is grading has the **belt,** where
  **rollers** turn each orange. A **crate** is twenty oranges.
- Each sorter has her own **record** of choices and tests, which is erased if she's **started over**
  or removed.

## A first session

These steps are for a browser that hasn't opened the page before.

**Drill.** The page opens on the Drill screen, where Guest has the belt. Drag the orange to roll it,
or tab to it and use the arrow keys. Then click a bin, or press 1, 2 or 3. Press 1 for this first
orange, and you're told "Local, not Export", since 8.7% of it is scarred and the export limit is
3.0%. The belt brings oranges near your own lines, so expect to miss some. The panel beside it has
your verdicts so far.

**Read a report.** The Report screen gives your six lines, what to work on, and the oranges behind
them. A clear leaning shows after about three crates, and steadiness takes six or more. So for now,
press "See an example". Under Scars, that sorter's export line is marked "Too strict", and reads:

> You draw it at about 2.0%, and probably between 1.9% and 2.1%. The limit is 3.0%.

She's also "Steady" on scars, so moving her line will mend that. On green she's "Inconsistent", and
is told to slow down instead. The map at the top shows leanings from side to side, and wobble
upward.

**Sign someone off.**

1. On the Crew screen, press "Add a sorter", type Ana and press "Save".
2. Press "Drill" on her row, which hands her the belt in every tab. "Report" would leave it where it
   is.
3. On the Test screen, press "Start". She has 8 s for each of 78 oranges.
4. If she gets 63 right, including 20 of each defect's own 24, her result says "Passed." Her
   **standing,** which was "Not tested", is now "Signed off".
5. Press "Print" for a one-page result with a line for the supervisor's signature.

The Limits screen shows what each limit looks like, and is where the supervisor changes the
settings.

## What is proved

These rules are proved for every input, of any call that returns. The proofs take each estimated
figure and range as given. They don't cover the page around the rules, so it's only tested that the
page hands them the right sorter, orange, answer and limits, and shows what they say. Verdicts and
standings are proved to get their own labels, but no sentence is proved. The rules need a few more
terms.

- A **trace** of a defect is up to a quarter of its export limit. A defect **decides** an orange
  alone if it's the only one with more than a trace.
- She has judged **both sides** of a limit once three oranges that count (rule 2) are within it, and
  three over it.
- A **drift** is three more misses one way than the other at one line, among her last twelve oranges
  that count for that defect since her last drift on it. Her latest orange has to be one of those
  misses.

### Grading and findings

1. **An orange's true grade is the worst that any one defect gives it.** Nothing over an export
   limit is graded Export, and nothing within all the local limits is graded Juice.
2. **An orange only counts for a defect if that defect decided it alone,** and both of that defect's
   limits are still those that she graded it under. The findings use the latest 60 that count, and
   no other orange. An orange that's served for one defect hasn't even a trace of another.
3. **No leaning or drift is reported until she has judged both sides of that limit.** While she has,
   that line always has a verdict, whichever bins she chose. Spots get a verdict exactly when she
   has judged both sides of one line in both patterns. Steadiness gets one exactly when she has
   crossed a line with both sides judged.
4. **Each verdict is given exactly when it's called for.**
   - At a line that she has crossed, she's Too strict or Too lenient if her estimate is at least 10%
     from the limit, and its whole range is on that side. Fooled is the same, for spots against
     patches.
   - She's On the line or Not fooled if there's a figure, it's less than 10% off, and its whole
     range is within 25%.
   - At a line that she has never crossed, she's Too lenient, or Too strict, once three of her
     misses there are at least 10% from the limit.
   - Spots are judged for her two lines together, and at each line where she has judged both
     patterns. She's Fooled if any of those calls for it, and Not fooled only if each is less than
     10% off.
   - She's Inconsistent if her wobble's whole range is over 20%, and Steady if all of it is 20% or
     less.

   She gets as many pieces of advice as she has faults. If she's Fooled, a leaning is only a fault
   when her lines for spots and for patches are both at least 10% off the limit on that side. That
   the advice names the right fault and line is only tested.
5. **She's never called inconsistent, or given a wobble of over 20%, unless two of her choices
   disagree.** That is, she put one orange in a worse bin than another of its pattern with as much
   of the defect, or more.
6. **A line's verdict comes with a figure, except for three reasons,** and it's given the first that
   applies.
   - She has never crossed it.
   - She's Fooled, and has never crossed it in one of the patterns.
   - It's too far out to measure: estimated to be within a trace or over 75%, for spots or for
     patches.

   The difference that spots make only has a figure if a line that compares them has been crossed in
   both patterns, and isn't too far out. Her export line's figure is never above her local line's.
7. **The belt stops for three reference oranges exactly when her latest orange makes a drift,** and
   so only after a wrong answer. The drift's direction and counts are true. One reference is exactly
   at the limit, and the other two are on either side of it.
8. **She's only called strict if she has sent down an orange that was within that limit,** and
   lenient if she has kept one that was over it. If she was right on every orange that counts for a
   defect, she's never called strict, lenient, inconsistent or fooled on it. If she has graded every
   orange rightly, she's never told of a fault or a drift, however the limits change. Right and
   wrong go by the limits in force when she chose.

### Records and tests

9. **Grading, renaming, starting over or removing never alters more than one sorter's record,** and
   adding a sorter or handing over the belt alters none. Renaming keeps her own record too, and
   changing the settings never erases or alters anybody's choices. That a choice, a new name or the
   belt goes to the sorter it was meant for is only tested.
10. **Her record takes one choice for each orange that's served, and ignores a second,** unless the
    next orange draws the same random seed, at one chance in four billion. That her press reaches
    her record is only tested.
11. **She passes a test exactly when her share right reaches its mark,** both of all 78 and of each
    defect's own 24, under any limits. The four scores are those counts. An orange that she doesn't
    answer in time is "Too slow", and isn't right. That the test's findings leave such oranges out
    is only tested.
12. **Her standing goes by her latest finished test, and no deletion changes it.** It's "Not tested"
    exactly when she has finished none, and "Not passed" exactly when she failed it. It's "Signed
    off" exactly when she passed it under the present limits, at the present pace or faster, with
    scores that reach the present mark. Otherwise it's "Retest due", which lists every change that
    calls for that, and no other.
13. **A test never changes anybody's drill or the settings, and neither drilling nor new settings
    change a kept test.** A finished test goes on no record but hers, and on none if she has been
    started over or removed since it began. It takes the next number. Test 1 is never pushed out,
    and any other is once she has finished four later ones, deleted or not.
14. **A deletion takes just the named test off the named sorter's list,** or nothing if it has gone
    or she has been started over. Every other test keeps its number and its result. Her next number,
    everybody's drill, the settings and who has the belt stay as they were.
15. **A sorter is only started over or removed, and a test only deleted, after a yes in a dialog.**
    Nothing else that the page saves drops a sorter, a choice or a test, except the oldest choice of
    a full 300 and a test that a new one pushes out. For a test, the yes was to a question about
    that sorter and that test. That the other two dialogs name the right person is only tested, and
    so is that the page saves just what was agreed to. This proof rests on Stet's experimental model
    of a page.
16. **A kept test's result has a line to sign exactly when she has finished no later test,** deleted
    or not, and it's then the test that her standing goes by. It has its own number, and nobody's
    standing but hers. That the page prints those, and says when there's a later test, is only
    tested.
17. **The list of what saving would change has every setting that differs, with both its values, and
    nothing else.** That it's compared with what's saved now is only tested.

## What is only tested

These are tested and not proved. Take what's under "The details" as only tested too.

- **The estimates are tried on pretend sorters** with known habits, and have to find those habits,
  clear a good sorter and catch a drift. That's done for each defect, under six sets of limits that
  include the least, the most, and two that are close together. The seeds are fixed, and with others
  a few cases miss by chance.
- **Far lines are found too.** Sorters who never make an exception are drawn with any defect, any
  limits, and their lines anywhere, even with a bin unused or with spots fooling them differently at
  each line. They have to be found steady, with their lines where they put them.
- **False alarms are counted.** The ranges are 90% ones, and wider where her two lines are close
  together. So on one look at a sorter who wavers alike at both lines, a line that's right is called
  strict or lenient up to about one time in ten, whether the limits are usual, the same, close or
  far apart. With both limits the same, which is the worst case that was found, she's wrongly called
  Fooled no more often than that.
- **Someone who is fooled, but right in one pattern, is only advised on spots,** if she never makes
  an exception.
- **The oranges gather round her lines,** however far out those are, and keep coming on both sides
  of each limit.
- **The pictures match their grades.** Tests turn an orange all the way round and count its pixels.
  Its outline agrees, and so do its shares of scar and green, to within about 8% of their size from
  1% of the peel to 75%, in either pattern. At 0.3%, the least that can ever count, it's about 10%.
- **The rollers bring the whole peel within 60° of facing her in 7 s,** from 4 frames a second up,
  evenly spaced or not.
- **Saved records are checked as they're read,** for such things as limits in range and two sorters
  with one id.
- **The page is driven in a browser,** through the first session above, its warnings, figures,
  charts and tables, the test's clock, double clicks, held keys, two tabs, and damaged or full
  storage. It's tried on a phone's screen, and the crew's table at 1024 and 1280 pixels. A result
  with every piece of advice fits A4 or US Letter, with half an inch of margin.

## The details

### The drill

- An orange doesn't count just because one defect gives its worst grade, since she may have been
  looking at a second that was near its limit. About one orange in seven has two defects, as
  practice. Only those are served with traces, since a very strict sorter minds even one.
- The belt favors whichever defect has the fewest oranges that count. For a line that's too far out
  to measure, it brings the nearest that count. With the usual limits, those run from 0.8% for
  scars, 1.6% for green and 2.6% for shape, up to 75%, which is the most that can be drawn.
- A press is ignored until a new orange has been on the screen for 0.3 s.

### The report

- A line with no figure says why, and names any pattern in which she has never crossed it. It counts
  as found, but has no orange of its own and isn't on its defect's chart. It's left off the map too,
  unless it's too far out to measure.
- If spots fool her, her figure is half way between her lines for spots and for patches. If they
  fool her more at one line than at the other, the difference that's given is half way between the
  two. Where that would hide it, it's given for just one line, which is named.
- A wobble is given in amounts at her export line, or at her local line if only that has a figure.
  If neither has, it's given as it would be at the export limit. Its range isn't given, and with
  "Not sure yet" she's told that it takes more oranges to tell.

### The settings

- Limits run from 1% to 25%. The pace is 3 to 15 whole seconds, and usually 8. The mark is 50% to
  100% in fives, and usually 80%. Neither the pace nor the mark affects the drill.
- At a mark of 50%, the Limits screen warns that using just one bin can pass. At a pace under 7 s,
  the test's rules tell her to roll each orange herself.
- While any setting on the Limits screen differs from what's saved now, by whichever tab, "Not saved
  yet" stays in sight, and rule 17's list is by "Save the limits". That goes on after a save that
  the browser has refused.
- Oranges that new limits leave out are noted in that defect's report, in the table of latest
  oranges and beside the belt, which for a while brings little but that defect. They stay right or
  missed as they were, everywhere on the page, and putting the limits back brings them back.

### Taking a test

- The oranges are freshly shuffled and painted each time, whatever her record. Each defect's own 24
  are at 60%, 75%, 85%, 120%, 135% and 160% of each of its limits, twice each, which for scars and
  green is once in each pattern. Each pair of defects has two more, in patches, with both at 75% of
  their export limits or of their local limits. Amounts round to a tenth of a percent, halves up.
- Until it ends, nothing on the page tells her an orange's amounts or grade, or whether she was
  right.
- Stopping, reloading or hiding the page abandons the test, and saves nothing. It keeps the sorter
  and settings that it began with, whatever another tab does.

### Results

- A result's findings follow the report's rules, from that test's oranges and limits alone. A failed
  result with no advice tells her to drill more, and to answer sooner if any were too slow.
- A result has her present name and standing, and on paper her standing is just its label. Her
  latest test is the last that she finished, whatever the device's date was.
- A result that isn't saved, because she was removed or started over, is still shown, and says so on
  the screen and on paper. It has no number, says that she isn't signed off, and keeps its line to
  sign. But if she has finished a test since being started over, it gives her standing, and that
  test counts as a later one.
- Her report lists her kept tests, and can open or delete them whoever has the belt. The dialog
  gives her name and the test's number and date.
- A deleted test closes in any tab that has it open, even on the Test screen. It's erased from the
  browser's storage, unless it's her latest. That one can't be opened, but stays there for her
  standing until she finishes another.

### Scrolling and storage

- Every screen, test, result and report opens at its top, and so does the belt after reference
  oranges. Grading an orange, or a save in another tab, doesn't move the screen that's open. If that
  save puts another in its place, as when the belt's new sorter takes over the report, that one
  opens at its top.
- What older releases saved still opens. Choices that were saved without their limits are taken as
  graded under those saved with them, and tests that were saved without their numbers get the right
  ones.

## Limitations

**The findings can mislead.**

- The drill hasn't been tried on real sorters, and the usual limits are made up, not taken from a
  trade standard.
- There's one steadiness for each defect, and not for each line. So someone who wavers widely at
  just one line is wrongly given a leaning there about a third of the time.
- A middling wobble can stay "Not sure yet" for good, since only her latest 60 oranges count.
- The report lags for many crates after she mends a line, until her old misses have left those 60.
- Overlooking patches, as someone might who doesn't roll the orange, can be reported as being fooled
  by spots.
- Someone who is fooled and wavers a little is also told to move a line where her patches happen to
  be estimated 10% off. After eleven crates that's under one line in ten, and after four it can be
  about one in four.
- Only her latest 300 oranges of any kind are kept, so others can push out ones that counted.
  Putting the limits back can't bring those back.

**Some devices suit it less well.**

- Stet's pages are experimental, and this one has only been tried in Chromium.
- On a slow device, an orange's time can start up to 0.4 s early. Below 4 frames a second, the
  rollers may take over 7 s.
- A test doesn't fit a phone on its side.

**The records are only as safe as the browser.**

- There's no password, so anybody can change the settings.
- A full record with five tests takes about 80 KB, so forty take 3.2 MB of a browser's 5 MB.
- If the storage is full, a change isn't saved, and she's told. That tab then goes by its own copy,
  for standings and printouts too, and doesn't hear of other tabs' tests.
- If two windows save within a moment of each other, one of the changes can be lost, whatever the
  rules above say.
- Records that can't be read, or fail their checks, are set aside without asking. She's told, and
  the page starts afresh.
- Close any tab that's still running an old release. One from before choices had their limits can't
  read today's records, and sets them aside, and so does one that has the test but can't delete it.
  Any other from before the test drops everybody's tests, the pace and the mark when it saves.

## The code

The code is in site/src. It calls a test an exam, since `test` is the language's word.

| Where | What it has |
|-|-|
| rules/ | The grading, the estimator (fit.stet explains it), the findings, the serving and the saved records |
| picture/ | The building and painting of an orange, with no GPU |
| advice.stet, words.stet | The findings, put into words |
| bench.stet | What's saved, and the only way to change it |
| coach.stet, examiner.stet | The drill and a test, which each time her presses with stopwatch.stet |
| screens.stet, scrolling.stet | What's open in this tab, and when that goes to its top |
| app.stet, views/ | What's drawn |

Neither rules/ nor picture/ has any vars or views. A test is saved as its number, settings, seed,
answers and date, so the oranges that rules/paper.stet gives for a seed must never change. The
claims behind each rule are in these files, which are in rules/ unless they're named above.

| Rule | Its claims |
|-|-|
| 1, 2 | grading.stet, evidence.stet, serving.stet and assessment/claims.stet |
| 3 to 6, 8 | assessment/claims.stet, which is in the rules' order, and advice.stet, words.stet and fit.stet |
| 7 | drift.stet |
| 9, 10, 13, 14 | packhouse.stet, sorter.stet and results.stet |
| 11 | exam.stet and paper.stet |
| 12 | standing.stet |
| 15 | app.stet and packhouse.stet |
| 16 | sheet.stet |
| 17 | settings.stet |

The page uses Stet's look, icons, tabs, dialogs, menus, shortcuts and range slider, and
extra/data_table and extra/gestures. It leaves out extra/zoomable, since an orange is turned and not
panned, and toasts, which would cover the bins on a phone. It has no tooltips, since everything is
labeled where a finger can read it. Stet has no part for charts, so those are plain SVG.
