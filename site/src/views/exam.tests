import test_tabs { BrowserTab, css, open_tab, role, wait }
import ../exam_helpers {
  KnownShuffler, ana_after, answer, known_seed, place, printed, scores, shown_standing, start,
}
import ../examiner { Shuffler }
import ../page_helpers {
  belt_colors, house_after, on_belt, open_on, put_in, save_elsewhere, saved, saved_text, set_limit,
}
import ../rules/candidates { Candidate }
import ../rules/grading { Grade }
import ../rules/samples { sharp_on_scars }
import ../rules/settings { Pace, Settings, usual_settings }

with test_tabs, Shuffler = KnownShuffler {}

fn drill_report(tab: BrowserTab) -> List<Text> {
  tab.click(role(:tab, "Report"))
  tab.texts(css(".figures, .findings .part"))
}

test "a faultless test signs her off, and leaves her drill as it was" {
  set_time_limit(180s)
  var house = house_after(sharp_on_scars)
  house.rename(1, "Ana")
  tab = open_on(house)
  (report, orange) = (drill_report(tab), on_belt(tab))
  expect tab.texts(css("#findings-scar .tag"))[0] == "Too strict"

  tab.click(role(:tab, "Test"))
  expect shown_standing(tab) == "Not tested"
  tab.click("Start")
  answer(tab, :right)
  expect tab.is_visible("Test result for Ana") and tab.is_visible("Finished on Mar 1, 2027")
  expect scores(tab)
    == "Passed. Every score reaches the mark. | Total 78 of 78 | Scars 24 of 24 | Green 24 of 24 | Shape 24 of 24 | Too slow 0"
  expect shown_standing(tab) == "Signed off Tested Mar 1, 2027"
  cleared = "On the line, On the line, Steady"
  expect tab.texts(css(".findings .tag")).join(", ")
    == "{cleared}, Not fooled, {cleared}, Not fooled, {cleared}"
  expect tab.count(css(".advice li, .not-right")) == 0 and tab.is_visible("Test 1")
  expect printed(tab)
    == "Test result for Ana Test 1 · Finished on Mar 1, 2027 | Standing now: Signed off | Supervisor's signature"

  tab.reload()
  tab.click(role(:tab, "Test"))
  expect shown_standing(tab) == "Signed off Tested Mar 1, 2027"
  expect saved(tab).current().results.kept.map(it => it.exam)
    == [Candidate.right.sit(seed: known_seed)]
  expect saved(tab).current().history == house.current().history
  expect drill_report(tab) == report and on_belt(tab) == orange
}

fn time_left(tab: BrowserTab) -> Text { tab.texts(role(:timer)).join("") }

test "a press at 7 s counts, an orange goes by at 8 s, and a press 0.1 s into the next doesn't" {
  set_time_limit(180s)
  tab = open_on(ana_after([]))
  start(tab)
  expect (place(tab), time_left(tab)) == ("1 of 78", "8 s left")
  wait(7100ms)
  expect (place(tab), time_left(tab)) == ("1 of 78", "1 s left")
  tab.click("Export")

  wait(7950ms)
  expect place(tab) == "2 of 78"
  wait(100ms)
  expect (place(tab), time_left(tab)) == ("3 of 78", "8 s left")
  wait(100ms)
  tab.click("Export")
  expect place(tab) == "3 of 78"

  answer(tab, :right, from: 3)
  expect saved(tab).current().results.kept[0].exam.answers[..3]
    == [some(Grade.export), none, :juice]
  expect scores(tab)
    .ends_with("Total 77 of 78 | Scars 24 of 24 | Green 23 of 24 | Shape 24 of 24 | Too slow 1")
  expect tab.texts(css(".not-right tbody tr")) == ["2 0.0% 13.5% 0.0% Local Too slow Look"]
  tab.click("Look at orange 2")
  expect tab.texts(css("dialog h2, dialog p"))
    == ["Orange 2: Local", "Scars 0.0%, green 13.5% and shape 0.0%. It went by as too slow."]
}

test "an orange goes by at 8 s, however few frames there are" {
  set_time_limit(120s)
  tab = open_on(ana_after([]))
  tab.set_frame_rate(each(4, 6))
  start(tab)
  tab.click("Start the rollers")
  wait(7950ms)
  expect place(tab) == "1 of 78"

  // Her time begins with the first frame.
  wait(350ms)
  expect place(tab) == "2 of 78"
}

test "someone who lets them all go by fails, at the pace that was set, on the device's date" {
  set_time_limit(180s)
  var house = ana_after([Candidate.right.sit()])
  house.set_settings(Settings { ..usual_settings, pace: 3 })
  tab = open_on(house, zone: "Pacific/Honolulu")
  start(tab)
  wait(78 * 3s - 1s)
  expect place(tab) == "78 of 78"
  wait(3s)
  expect scores(tab)
    == "Failed. Short of the mark: total, scars, green, shape. | Total 0 of 78 | Scars 0 of 24 | Green 0 of 24 | Shape 0 of 24 | Too slow 78"
  expect shown_standing(tab) == "Not passed Tested Feb 28, 2027"
  expect tab.texts(css(".findings .tag")) == List.filled(11, "Too early")
}

test "she's told the rules, and can roll the orange, and a double click or held key answers once" {
  var house = ana_after([])
  house.set_settings(Settings { ..usual_settings, pace: 12, pass_mark: 65 })
  tab = open_on(house)
  tab.click(role(:tab, "Test"))
  expect tab.has_text(css(".rules"), "You have 12 s for each.")
  expect tab.has_text(css(".rules"), "To pass, get 65% right")
  tab.double_click("Start")
  wait(1s)
  first = belt_colors(tab)
  tab.press_in("The orange to grade", "right")
  wait(100ms)
  expect belt_colors(tab) != first and place(tab) == "1 of 78"

  tab.double_click("Export")
  wait(1s)
  tab.key_down("2")
  wait(1s)
  tab.key_repeat("2")
  tab.key_up("2")
  expect place(tab) == "3 of 78" and saved(tab) == house
}

test "she's told to roll each orange herself at a pace under 7 s" {
  pace: Pace = each(3, 6, 7)
  var house = ana_after([])
  house.set_settings(Settings { ..usual_settings, pace })
  tab = open_on(house)
  tab.click(role(:tab, "Test"))
  expect tab.has_text(css(".rules"), "Roll each orange yourself") == (pace != 7)
}

test "whatever she answers, the page shows only the belt, the bins, her place and her time" {
  set_time_limit(120s)
  tab = open_on(house_after(sharp_on_scars))
  start(tab)
  for at in 1..=9 {
    wait(500ms)
    expect tab.texts(css("body")) == [
      "{at} of 78 8 s left Stop the test Drag the orange to roll it over Start the rollers "
        + "Export Fit to ship 1 Local For the home market 2 Juice To be pressed 3",
    ]
    expect tab.name_of(css(".orange")) == "The orange to grade"
    expect tab.count(css("[class*=grade-]")) == 3 and tab.count(css("[title], .right, .wrong")) == 0
    tab.click(["Export", "Local", "Juice"][at % 3])
  }
}

type Leaving = stop | reload | hide

test "leaving after 77 oranges saves nothing, and her next test starts afresh" {
  set_time_limit(180s)
  tab = open_on(ana_after([Candidate.right.sit()]))
  before = saved_text(tab)
  start(tab)
  answer(tab, :all_in_local, to: 77)
  expect place(tab) == "78 of 78"
  leaving = each(Leaving.stop, Leaving.reload, Leaving.hide)
  match leaving {
    :stop => tab.click("Stop the test")
    :reload => tab.reload()
    :hide => tab.hide()
  }

  wait(20s)
  tab.show()
  expect tab.is_visible("The test was abandoned, and nothing was saved.") == (leaving != :reload)
  expect saved_text(tab) == before and tab.stored_keys(:local) == ["packhouse"]
  tab.click(role(:tab, "Test"))
  expect shown_standing(tab) == "Signed off Tested Mar 1, 2027"
  tab.click("Start")
  wait(500ms)
  expect (place(tab), time_left(tab)) == ("1 of 78", "8 s left")
}

test "a test keeps its sorter, its settings and its clock, whatever another tab does" {
  set_time_limit(180s)
  (tab, other) = (open_on(ana_after([Candidate.right.sit()])), open_tab("/"))
  start(tab)
  answer(tab, :right, to: 10)
  wait(2500ms)
  orange = belt_colors(tab)
  other.click("Crew")
  other.click("Drill Guest")
  set_limit(other, "Scars, export", 5)
  expect (place(tab), time_left(tab), belt_colors(tab)) == ("11 of 78", "6 s left", orange)
  other.click(role(:tab, "Drill"))
  put_in(other, "Local")

  answer(tab, :right, from: 11)
  expect tab.is_visible("Test result for Ana") and scores(tab).contains("Total 78 of 78")
  expect shown_standing(tab)
    == "Retest due Tested Mar 1, 2027 The export limit for scars has gone from 3.0% to 5.0%."
  expect printed(tab)
    == "Test result for Ana Test 2 · Finished on Mar 1, 2027 | Standing now: Retest due | Supervisor's signature"
  expect saved(tab).sorters.map(it => "{it.name} {it.graded} {it.results.finished}")
    == ["Guest 1 0", "Ana 0 2"]
  tab.click("Close the result")
  expect tab.is_visible("Test for Guest") and shown_standing(tab) == "Not tested"
}

test "if she's removed or started over meanwhile, it isn't saved, and she's told" {
  set_time_limit(180s)
  var house = ana_after([Candidate.asleep.sit()])
  tab = open_on(house)
  start(tab)
  answer(tab, :right, to: 40)
  if each(false, true) { house.remove(2) } else { house.clear_record(2, 9) }
  save_elsewhere(tab, house)
  answer(tab, :right, from: 41)
  expect tab.is_visible("This result isn't saved, since Ana has been removed or started over.")
  expect saved(tab) == house and shown_standing(tab) == ""

  // A printout says so too.
  tab.set_printing(true)
  expect tab.is_visible("This result isn't saved, since Ana has been removed or started over.")
  expect tab.is_visible("Supervisor's signature") and not tab.is_visible("Print")
  expect tab.is_visible("Ana isn't signed off.")
}

test "a fresh result tells of a later test in another tab, even after she's started over" {
  set_time_limit(180s)
  tab = open_on(ana_after([]))
  start(tab)
  answer(tab, :right)
  var house = saved(tab)
  later =
    "Standing now: Not passed | Ana has finished a later test, so this result isn't for signing."
  house.keep_exam(house.current().record_id(), Candidate.asleep.sit())
  save_elsewhere(tab, house)
  expect printed(tab) == "Test result for Ana Test 1 · Finished on Mar 1, 2027 | {later}"

  unsaved = "Test result for Ana Finished on Mar 1, 2027 | "
    + "This result isn't saved, since Ana has been removed or started over."
  house.clear_record(2, 9)
  save_elsewhere(tab, house)
  expect printed(tab) == "{unsaved} | Ana isn't signed off. | Supervisor's signature"
  house.keep_exam(house.current().record_id(), Candidate.asleep.sit())
  save_elsewhere(tab, house)
  expect printed(tab) == "{unsaved} | {later}"
}

test "a result has her present name, on the Test screen and from her report" {
  set_time_limit(180s)
  (tab, other) = (open_on(ana_after([])), open_tab("/"))
  start(tab)
  answer(tab, :right)
  for button in ["Crew", "More for Ana", "Rename"] { other.click(button) }
  other.type("Name", "Anna")
  other.click("Save")

  sheet = "Test result for Anna Test 1 · Finished on Mar 1, 2027 | Standing now: Signed off | Supervisor's signature"
  expect printed(tab) == sheet
  tab.click(role(:tab, "Report"))
  tab.click("Open test 1")
  expect printed(tab) == sheet
}
