# Grading Oranges by Eye

A drill for sorters in a citrus packhouse. It rolls oranges past you, with scars, green patches and
odd shapes, and you put each in Export, Local or Juice. From your choices it estimates where you
draw each line, how steadily, and whether scattered spots fool you. So it can tell being too strict
from being inconsistent, which need different cures.

It's a web page with no server, written in Stet. **Stet's pages are experimental,** and this one has
only been tried in Chromium.

    stet run     # serves it at http://127.0.0.1:8080, and needs Node 22.15 or later
    stet prove   # proves the claims
    stet test    # runs the tests, some of them in Chromium

## Using it

- **Drill.** Click a bin, or press 1, 2 or 3. Drag the orange to roll it, or tab to it and use the
  arrow keys. The belt brings oranges near your own cutoffs, so expect to miss some. If you drift, it
  stops to show you reference oranges. The panel beside it has your verdicts so far.
- **Report.** Your six lines, what to work on, and the oranges behind them. A clear leaning shows
  after about three crates of twenty, and steadiness takes six or more. "See an example" shows a
  finished report.
- **Test.** A timed test of 78 oranges, which signs the sorter at the belt off for the line.
- **Limits.** What each limit looks like, and where the supervisor changes them, with the test's pace
  and pass mark. There's no password. While any of those differs from what's saved now, by whichever tab,
  "Not saved yet" stays in sight, and each such setting is listed by "Save the limits", with its saved and
  its new value. That goes on after a save that the browser has refused.
- **Crew.** Each sorter on the device has her own record, which stays in the browser. "Drill"
  hands her the belt, in every tab, and "Report" leaves it with whoever has it.

Every screen, test, result and report opens at its top, and so does the belt after reference oranges.
Grading an orange, or a save in another tab, doesn't move the screen that's open. If that save puts another
in its place, as when the belt's new sorter takes over the report, that one opens at its top.

## The test

- **Settings.** The pace is 3 to 15 whole seconds an orange, and usually 8. The pass mark is 50% to 100%
  in fives, and usually 80%. Neither affects the drill. At a mark of 50%, the Limits screen warns that
  using just one bin can pass. At 4 frames a second or more, the rollers bring the whole peel well into
  view within 7 s, so at a faster pace the test's rules tell her to roll each orange herself. On a device
  that's slower than that, they may take longer.
- **The oranges** are freshly shuffled and painted each time, whatever her record. Each defect has 24
  of its own: 60%, 75%, 85%, 120%, 135% and 160% of each of its limits, twice each, which for scars and
  green is once in a patch and once in spots. Each pair of defects has two more, in patches, with both at
  75% of their export limits or of their local limits. Amounts round to a tenth of a percent, halves up.
- **Taking it.** Until it ends, nothing on the page tells her an orange's amounts or grade, or whether
  she was right. One that she doesn't answer in time is "Too slow", which isn't right, and which no
  finding uses. Stopping, reloading or hiding the page abandons the test, and saves nothing. It keeps the
  sorter and settings that it began with, and isn't saved if she's removed or started over meanwhile.
- **She passes** exactly when her share right reaches the mark, both of all 78 and of each defect's own
  24. The result's findings follow the report's rules, from that test's oranges and limits alone. It
  prints on one page, with a line for the supervisor's signature. A failed result with no advice tells
  her to drill more, and to answer sooner if any were too slow.
- **A kept result gives its number and her present standing,** which on paper is just the label. If she
  has finished a later test, deleted or not, it says so and has no line to sign.
- **Her first test and her latest four are kept,** and her report opens them. "Start over" and "Remove"
  erase them. Tests never change her drill, and neither drilling nor new settings change a result's
  scores or findings.
- **A kept test can be deleted** from the list on her report, whoever has the belt, after a yes in a
  dialog that gives her name and its number and date. It closes in any tab that has it open, and if it
  has gone meanwhile, nothing is deleted. No other result, drill or setting changes. Her other tests keep
  their numbers, and a deleted one still counts, both for her next number and among her latest four.
- **Her standing** goes by her latest finished test, so deleting that, even if it's her only one, doesn't
  change it. It's "Not tested" if there's none, and "Not passed" if she failed it. It's "Signed off" if she
  passed it under the present limits, at the present pace or faster, with scores that reach the present
  mark. Otherwise it's "Retest due", and says what changed.

## The rules it keeps

A sorter has two *lines* for each defect: where she stops exporting, and where she starts juicing. At
each she *keeps* an orange or *sends it down*. The page estimates a *figure* for each line, with a *range*
where it probably is. Her *wobble* is how widely her calls waver around it. A *pattern* is spots or one
patch. The terms "trace" and "drift" are defined under "Where the brief was open".

### Proved

The rules below are proved of site/src/rules, advice.stet and words.stet, for any call that returns.
They share these gaps, which are only tested:

- **Whether the estimates are right.** The proofs take each figure and range as given.
- **The page around the rules:** that it hands them the right sorter, orange, answer and limits, and
  shows what they say. Verdicts and standings are proved to get their own labels, but no sentence is proved.
- **The browser's storage.** If it's full, a change isn't saved, and she's told. That tab then goes by its own
  copy, for standings and printouts too, and doesn't hear of other tabs' tests. Records that can't be read
  are set aside without asking, and the page starts afresh.

If two windows save within a moment of each other, one of the changes can be lost, whatever these rules say.

1. **An orange's true grade is the worst that any one defect gives it.** Nothing over an export limit
   is graded Export, and nothing within all the local limits is graded Juice.
2. **An orange only counts for a defect if that defect alone decided it,** and both of that defect's
   limits are still those that she graded it under. The findings use the latest 60 that count, and no
   other orange. Only her latest 300 of any kind are kept, so other oranges can push out ones that
   counted. An orange that's served for one defect hasn't even a trace of another.
3. **No leaning or drift is reported until she has judged both sides of that limit,** with three oranges
   that count on each. While she has, that line always has a verdict, whichever bins she chose. Spots get
   a verdict exactly when she has judged both sides of one line in both patterns. Steadiness gets one
   exactly when, at a line with both sides judged, she has kept one orange and sent one down.
4. **Each verdict is given exactly when it's called for.**
   - Too strict or Too lenient: her figure is at least 10% from the limit, and its whole range is on
     that side. Fooled is the same, for spots against patches.
   - On the line or Not fooled: her figure can be measured and is less than 10% off, and its whole
     range is within 25%.
   - If she has kept every orange at a line, or sent every one down, it has no figure. She's Too
     lenient, or Too strict, once three of her misses there are at least 10% from the limit.
   - Spots are judged for her two lines together, and at each line where she has judged both patterns.
     She's Fooled if any of those calls for it, and Not fooled only if each is less than 10% off.
   - Inconsistent: her wobble's whole range is over 20%. Steady: all of it is 20% or less.

   She gets as many pieces of advice as she has faults. If she's Fooled, a leaning is only a fault when
   her lines for spots and for patches are both at least 10% off the limit on that side. That the advice
   names the right fault and line is only tested.
5. **She's never called inconsistent, or given a wobble of over 20%, unless two of her choices disagree.**
   That is, she put one orange in a worse bin than another of its pattern with as much of the defect, or more.
6. **Once she has kept one orange at a line and sent one down, its verdict comes with a figure,** unless
   the line is too far out to measure: estimated to be within a trace or over 75%, for spots or for
   patches. **If she's Fooled, a line only has a figure if she has both kept and sent down each pattern
   there,** and any other is treated as one that can't be measured. Her export line's figure is never above
   her local line's.
7. **Reference oranges are due exactly when her latest orange makes a drift,** and so only after a wrong
   answer. The drift's direction and counts are true. One reference is exactly at the limit, and the other
   two are on either side of it.
8. **She's only called strict if she has sent down an orange that was within that limit,** and lenient
   if she has kept one that was over it. If she was right on every orange that counts for a defect, she's
   never called strict, lenient, inconsistent or fooled on it. **If she has graded every orange rightly,
   she's never told of a fault or a drift, however the limits change.** Right and wrong go by the limits
   in force when she chose.
9. **Grading, renaming, starting over or removing never alters more than one sorter's record,** and adding
   a sorter or handing over the belt alters none. Renaming keeps her own record too. That a choice, a new
   name or the belt goes to the sorter it was meant for is only tested. **Changing the limits, the pace or
   the mark never erases or alters anybody's choices.**
10. **Her record takes one choice for each orange that's served, and ignores a second,** unless the next
    orange draws the same seed, at one chance in four billion. That her press reaches her record is only
    tested.
11. **She passes a test exactly when her share right reaches its mark,** both of all 78 and of each
    defect's own 24, under any limits. The four scores are those counts, and an orange that went by isn't
    right. That the test's findings leave such oranges out is only tested, and so are the oranges' amounts
    and patterns.
12. **She's signed off exactly when her latest finished test passed, and meets the present limits, pace
    and mark.** She's Not tested exactly when she has finished none, and Not passed exactly when she failed
    her latest. "Retest due" lists every change that calls for it, and no other. **Deleting a test never
    changes her standing,** even if it's her latest.
13. **A test never changes anybody's drill, or the settings, and neither drilling nor new settings
    change a kept test.** A finished test goes on no record but hers, and on none if she has been started
    over or removed since it began. It takes the next number. Test 1 is never pushed out, and any other
    is once she has finished four later ones, deleted or not.
14. **A deletion takes just the named test off the named sorter's list,** or nothing if it has gone or she
    has been started over. Every other test keeps its number and its result. Her next number, everybody's
    drill, the settings and who has the belt stay as they were.
15. **A sorter is only started over or removed, and a test only deleted, after a yes in a dialog.** Nothing
    else that the page saves drops a sorter, a choice or a test, except the oldest choice of a full 300 and
    a test that a new one pushes out. For a test, the yes was to a question about that sorter and that
    test. That the other two dialogs name the right person is only tested, and so is that bench.stet saves
    just what was agreed to. This proof rests on Stet's experimental model of a page.
16. **A kept test is found to have a later one exactly when it isn't the last that she finished,** deleted or
    not. If it has none, it's the test that her standing goes by. That a result says so, gives her standing
    and drops its line to sign is only tested.
17. **The list of what saving would change has every limit, pace or mark that differs, with both its values,
    and nothing else.** That it's compared with what's saved now, and that "Not saved yet" is in sight
    whenever it isn't empty, is only tested.

### Only tested

- **Saved records are checked as they're read,** for such things as limits in range and two sorters with
  one id. If they fail, they're set aside and she's told.
- **The estimates.** Pretend sorters with known habits take the whole drill, and it has to find those
  habits, clear a good sorter and catch a drift. That's tried on each defect, under six sets of limits
  that include the least, the most, and two that are close together. Their seeds are fixed, and with
  others a few cases miss by chance. It hasn't been tried on real sorters.
- **False alarms.** The ranges are 90% ones, and wider where her two lines are close together. So a line
  that's right is called strict or lenient up to about one time in ten, whether the limits are usual,
  the same, close or far apart. That's for one look at a sorter who wavers alike at both her lines.
  With both limits the same, which is the worst case that was found, a sorter is wrongly called fooled
  no more often than that.
- **Advice for someone who is fooled.** One who never makes an exception, and is right in one pattern,
  is only advised on spots. One who wavers a little is also told to move a line where her patches
  happen to be estimated 10% off. After eleven crates that's under one line in ten, and after four it
  can be about one in four.
- **Far lines.** Sorters who never make an exception are drawn with any defect, any limits, and their
  lines anywhere, even with a bin unused or with spots fooling them differently at each line. They have
  to be found steady, with their lines where they put them.
- **The serving:** that oranges gather round her cutoffs, however far out those are, and keep coming
  on both sides of each limit.
- **The pictures.** Tests turn an orange all the way round and count its pixels. The shares of scar
  and green agree with the graded ones to within about 8% of their size, from 1% of the peel to 75%,
  in spots or in a patch. At 0.3%, the least that can ever count, it's about 10%. Its outline agrees too.
- **The rollers:** that they show all of the peel within 7 s, from 4 frames a second up, evenly spaced or not.
  "Well into view" is within 60° of facing her.
- **Taking a test:** its clock, that the page gives nothing away until the end, that leaving saves
  nothing, and that another tab can't change it. A result with every piece of advice fits A4 or US
  Letter, with half an inch of margin.
- **Deleting a test:** that it goes in every tab, and that tests which were saved before they had numbers
  get the right ones.
- **The page:** its warnings, figures, charts and tables, double clicks, held keys, two tabs, damaged
  or full storage, the crew's table at 1024 and 1280 pixels, a phone's screen, and where each screen is
  scrolled to.

## Where the brief was open

- **"Decided by a single defect"** means that it has more than a trace of just one, and a trace is up
  to a quarter of the export limit. That's stricter than one defect giving the worst grade, since she
  may have been looking at a second that was near its limit. About one orange in seven has two
  defects, as practice. Only those are served with traces, since a very strict sorter minds even one.
- **"Both sides"** means three oranges within the limit and three over it. If she has kept them all, or
  sent them all down, the report says so. That line counts as found, but has no orange of its own, and
  isn't on the chart or the map. The same goes if she's Fooled and has done that with just one pattern,
  which the report names. She's Too strict or Too lenient there as her estimate says, but never On the
  line, since that takes a figure.
- **A drift** is three more misses one way than the other at one line, among her last twelve oranges
  that count for that defect since its last references. Her latest orange has to be one of those misses.
- Scars and green are shares of the whole peel, and shape is how far the longest diameter exceeds the
  shortest. An orange that's exactly at a limit passes. Limits run from 1% to 25%, and the usual ones
  are made up for the drill, not taken from a trade standard.
- The estimates use her latest 60 oranges for each defect, out of the 300 that are kept. A line that's
  within 10% of its limit isn't called a leaning. If spots fool her, her line is given as half way
  between where she draws it for spots and for patches. If they fool her more at one line than at the
  other, the difference that's given is half way between the two. Where that would hide it, it's
  given for just one line, which is named.
- **There's one steadiness for each defect,** and not for each line. So someone who wavers widely at
  just one line is wrongly given a leaning there about a third of the time.
- **A line is too far out to measure** if she draws it, for spots or for patches, within a trace or
  over 75%, which is the most that can be drawn. With the usual limits, that leaves 0.8% to 75% for
  scars, 1.6% to 75% for green and 2.6% to 75% for shape. The report still says which way she leans,
  where that's clear, but gives no figure or orange, and the belt brings the nearest that count. The
  difference between spots and patches has no figure unless a line that compares them has one, and
  she has both kept and sent down each pattern there.
- **New limits** leave each past choice right or missed as it was, everywhere on the page. Oranges that
  they leave out are noted in that defect's report, in the table of latest oranges and beside the belt.
  Putting the limits back brings those back, while they're among the 300 that are kept. The belt favors
  whichever defect has the fewest oranges that count, so for a while it brings little else.
- Records that were saved without their limits are taken as graded under those saved with them. A
  release from before that can't read today's records, and sets them aside, so close any tab that's
  still running one.
- A release from before the test drops everybody's tests, the pace and the mark when it saves. One that
  has the test but can't delete it can't read today's records, and sets them aside. So close any tab
  that's still running either of those too.
- **A deleted test is erased from the browser's storage,** unless it's her latest. That one can't be opened,
  but stays there for her standing until she finishes another. If its result is still on another tab's
  Test screen, that closes too.
- A full record with five tests takes about 80 KB, so forty take 3.2 MB of a browser's 5 MB.
- **A result has her present name,** so renaming her mends it there too. One that isn't saved, because
  she was removed or started over, is still shown, and says so on the screen and on paper. It has no
  number, and says that she isn't signed off, unless she has finished a test since being started over.
  That counts as a later test. Her latest test is the last that she finished, whatever the device's date was.
- **A wobble is given in amounts** at her export line, or at her local line if only that has a figure.
  If neither has, it's given as it would be at the export limit. Its range isn't given, and with "Not
  sure yet" she's told that it takes more oranges to tell.
- A press is ignored if it's made before a new orange has been on the screen for 0.3 s.

## The code

site/src/rules has the grading, the estimator (fit.stet explains it), the serving and the saved
records. site/src/picture builds and paints an orange, with no GPU. Neither has any vars or views.
bench.stet holds the page's state and saves it, examiner.stet runs a test, and site/src/views draws them.
The code calls a test an exam, since `test` is the language's word. One is saved as its number,
settings, seed, answers and date, so the oranges that rules/paper.stet gives for a seed must never change.

The page uses Stet's look, icons, tabs, dialogs, menus, shortcuts and range slider, and
extra/data_table and extra/gestures. It leaves out extra/zoomable, since an orange is turned and not
panned, and toasts, which would cover the bins on a phone. It has no tooltips, since everything is
labeled where a finger can read it. Stet has no part for charts, so those are plain SVG.
