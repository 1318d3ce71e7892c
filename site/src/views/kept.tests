import test_tabs { BrowserTab, css, open_tab, role }
import ../exam_helpers {
  KnownShuffler, ana_after, answer, delete_test, printed, shown_standing, start,
}
import ../examiner { Shuffler }
import ../page_helpers {
  house_after, on_belt, on_report, open_on, open_on_text, save_elsewhere, saved, saved_text,
}
import ../rules/candidates { Candidate }
import ../rules/old_saves { saved_without_numbers }
import ../rules/packhouse { Packhouse }
import ../rules/samples { sharp_on_scars }

with test_tabs, Shuffler = KnownShuffler {}

fn list(tab: BrowserTab) -> Text {
  tab.texts(css(".kept tbody tr")).map(it => "{it.cut(' ').0}").join(", ")
}

fn question(tab: BrowserTab) -> Text { tab.texts(css("dialog h2, dialog p")).join(" ") }

// Her tests are exactly alike, so only their numbers tell them apart.
fn ana_with_three() -> Packhouse { ana_after(List.filled(3, Candidate.right.sit())) }

fn take_test(tab: BrowserTab) {
  start(tab)
  answer(tab, :right)
  tab.click(role(:tab, "Report"))
}

// Her drill's count and findings, and then her second result.
fn all_but_the_trial(tab: BrowserTab) -> List<Text> {
  drill = tab.texts(css(".figures, .findings .part"))
  tab.click("Open test 2")
  result = tab.texts(css(".result"))
  tab.click("Close the result")
  drill + result
}

test "a trial run is deleted after a yes, and her other result and her drill read as before" {
  set_time_limit(120s)
  var house = house_after(sharp_on_scars)
  house.rename(1, "Ana")
  for exam in [Candidate.asleep.sit(), Candidate.right.sit(day: 2)] {
    house.keep_exam(house.current().record_id(), exam)
  }

  tab = on_report(open_on(house))
  (before, orange) = (all_but_the_trial(tab), on_belt(tab))
  tab.click("Delete test 1")
  expect question(tab)
    == "Delete test 1 for Ana? She finished it on Mar 1, 2027. Its result will be lost for good."
  tab.click("Cancel")
  tab.click("Delete test 1")
  tab.press("escape")
  expect list(tab) == "2, 1" and saved(tab) == house

  delete_test(tab, 1)
  expect list(tab) == "2"
  expect not saved_text(tab).contains("2027-03-01")
  tab.reload()
  tab.click(role(:tab, "Report"))
  expect list(tab) == "2" and all_but_the_trial(tab) == before and on_belt(tab) == orange
}

test "a crew that was saved before keeps its numbers, through a deletion and two more tests" {
  set_time_limit(240s)
  tab = on_report(open_on_text(saved_without_numbers(7)))
  expect list(tab) == "7, 6, 5, 4, 1" and shown_standing(tab) == "Not passed Tested Mar 7, 2027"
  delete_test(tab, 5)
  expect list(tab) == "7, 6, 4, 1"
  take_test(tab)
  expect list(tab) == "8, 7, 6, 1"
  take_test(tab)
  expect list(tab) == "9, 8, 7, 6, 1"
}

// Ana and Guest have three tests each, and Guest has the belt.
fn both_with_three() -> Packhouse {
  var house = ana_with_three()
  house.switch_to(1)
  for _ in 0..3 {
    house.keep_exam(house.current().record_id(), Candidate.right.sit())
  }

  house
}

test "deleting on Ana's report leaves Guest the belt and her tests" {
  tab = open_on(both_with_three())
  tab.click("Crew")
  tab.click("Report for Ana")
  delete_test(tab, 2)
  expect list(tab) == "3, 1" and tab.is_visible("Guest is still at the belt.")
  tab.click(role(:tab, "Crew"))
  tab.click("Report for Guest")
  expect list(tab) == "3, 2, 1"
}

test "she can finish a test while another tab deletes her first, and sees it until it's deleted" {
  set_time_limit(180s)
  (tab, other) = (open_on(both_with_three()), on_report(open_tab("/")))
  start(tab)
  answer(tab, :right, to: 39)
  delete_test(other, 1)
  answer(tab, :right, from: 40)
  expect tab.is_visible("Test result for Guest") and list(other) == "4, 3, 2"

  delete_test(other, 3)
  expect tab.is_visible("Test result for Guest")
  delete_test(other, 4)
  expect tab.is_visible("Test for Guest") and tab.count(css(".result")) == 0
}

test "a test that's open goes back to her report when another tab deletes it, and no sooner" {
  (tab, other) = (on_report(open_on(ana_with_three())), on_report(open_tab("/")))
  tab.click("Open test 2")
  delete_test(other, 2)
  expect tab.is_visible("Report for Ana") and list(tab) == "3, 1"
  tab.click("Open test 3")
  delete_test(other, 1)
  expect tab.is_visible("Test result for Ana")
}

test "so does one that her sixth test pushes out, while her first stays open" {
  set_time_limit(180s)
  on_second = on_report(open_on(ana_after(List.filled(5, Candidate.right.sit()))))
  on_first = on_report(open_tab("/"))
  on_second.click("Open test 2")
  on_first.click("Open test 1")
  take_test(open_on(saved(on_first)))

  expect on_second.is_visible("Report for Ana") and list(on_second) == "6, 5, 4, 3, 1"
  expect printed(on_first)
    == "Test result for Ana Test 1 · Finished on Mar 1, 2027 | Standing now: Signed off | "
      + "Ana has finished a later test, so this result isn't for signing."
}

test "if two tabs delete the same test, no other goes" {
  tabs = [on_report(open_on(ana_with_three())), on_report(open_tab("/"))]
  for tab in tabs { tab.click("Delete test 2") }
  for tab in tabs { tab.click("Delete the test") }

  expect tabs.map(tab => list(tab)) == ["3, 1", "3, 1"]
}

test "a yes deletes nothing if she has been started over, though she has a test 1 again" {
  var house = ana_with_three()
  tab = on_report(open_on(house))
  tab.click("Delete test 1")
  house.clear_record(2, 9)
  for _ in 0..2 {
    save_elsewhere(tab, house)
    house.keep_exam(house.current().record_id(), Candidate.right.sit())
  }

  save_elsewhere(tab, house)
  tab.click("Delete the test")
  expect list(tab) == "2, 1" and saved(tab) == house
}

test "a yes deletes the test that was named, though another tab has handed over the belt" {
  (tab, other) = (on_report(open_on(both_with_three())), open_tab("/"))
  tab.click("Delete test 2")
  other.click("Crew")
  other.click("Drill Ana")
  expect question(tab).starts_with("Delete test 2 for Guest?")
  tab.click("Delete the test")
  expect tab.is_visible("Report for Ana") and list(tab) == "3, 2, 1"
  expect saved(tab).sorters[0].results.kept.map(it => it.number) == [1, 3]
}

const standing_note = "Your latest test was deleted, but your standing still goes by it."

test "deleting a failed retest doesn't sign her off, and only starting over clears her standing" {
  tab = on_report(open_on(ana_after([Candidate.right.sit(), Candidate.asleep.sit(day: 2)])))
  expect not tab.is_visible(standing_note)
  tab.click("Delete test 2")
  expect question(tab)
    .ends_with("It's her latest, so her standing will still go by it until she finishes another.")
  tab.click("Delete the test")
  expect list(tab) == "1" and shown_standing(tab) == "Not passed Tested Mar 2, 2027"
  expect tab.is_visible(standing_note)
  delete_test(tab, 1)
  expect tab.count(css(".kept")) == 0 and tab.is_visible(standing_note)

  tab.click(role(:tab, "Crew"))
  expect shown_standing(tab) == "Not passed Tested Mar 2, 2027 | Not tested"
  tab.click("More for Ana")
  tab.click("Start over")
  tab.click("Erase the record")
  tab.click("Report for Ana")
  expect shown_standing(tab) == "Not tested" and not tab.is_visible(standing_note)
}

test "on a phone, upright or on its side, a test is opened or deleted without scrolling sideways" {
  tab = on_report(open_on(ana_with_three()))
  for (width, height) in [(320, 568), (390, 844), (667, 375), (768, 360), (769, 360), (844, 390)] {
    tab.resize(width, height)
    panel = tab.bounding_box(css(".kept"))
    for button in ["Open test 2", "Delete test 2"].map(it => tab.bounding_box(it)) {
      expect panel.x <= button.x and button.x + button.width <= panel.x + panel.width
    }

    expect not tab.overflows_horizontally(css("html"))
    expect not tab.overflows_horizontally(css(".fitted"))
  }
}
