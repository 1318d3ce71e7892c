import random
import test_tabs { BrowserTab, css, role }
import ../exam_helpers { ana_after, delete_test, printed, scores, shown_standing }
import ../page_helpers { changing_limits, open_on, put_in, save_elsewhere, set_settings }
import ../rules/candidates { Candidate }
import ../rules/exam { Exam }
import ../rules/grading { usual_limits }
import ../rules/packhouse { Packhouse }
import ../rules/paper { paper }
import ../rules/pretend { Eye, Habit }
import ../rules/samples
import ../rules/settings { PassMark, Settings, usual_settings }

with test_tabs

fn open_first(tab: BrowserTab) {
  tab.click(role(:tab, "Report"))
  tab.click("Open test 1")
}

fn open_result(exam: Exam) -> BrowserTab {
  tab = open_on(ana_after([exam]))
  open_first(tab)
  tab
}

test "a result has her name, date, settings, scores, advice and misses" {
  tab = open_result(Candidate.strict_on_five.sit(day: 9))
  expect tab.is_visible("Test result for Ana") and tab.is_visible("Finished on Mar 9, 2027")
  expect scores(tab)
    == "Failed. Short of the mark: scars. | Total 73 of 78 | Scars 19 of 24 | Green 24 of 24 | Shape 24 of 24 | Too slow 0"
  expect tab.texts(css(".settings")) == [
    "The pace was 8 s an orange, and the pass mark 80%. The export and local limits were: "
      + "scars 3.0% and 10.0%, green 6.0% and 18.0%, shape 10.0% and 24.0%.",
  ]
  expect tab.texts(css(".advice strong"))
    == ["Too strict on scars, at the export line", "Too strict on scars, at the local line"]
  expect tab.texts(css(".not-right tbody td:nth-child(2)")).sorted()
    == ["2.3%", "2.6%", "2.6%", "8.5%", "8.5%"]

  place = tab.texts(css(".not-right tbody tr", showing: "2.3%"))[0].cut(' ').0
  tab.click("Look at orange {place}")
  expect tab.texts(css("dialog h2, dialog p"))
    == ["Orange {place}: Export", "Scars 2.3%, green 0.0% and shape 0.0%. You put it in Local."]
}

test "someone who exports all green spots fails on green alone, and is only advised on spots" {
  tab = open_result(Candidate.exports_green_spots.sit())
  expect scores(tab)
    == "Failed. Short of the mark: green. | Total 69 of 78 | Scars 24 of 24 | Green 15 of 24 | Shape 24 of 24 | Too slow 0"
  expect tab.count(css(".not-right tbody tr")) == 9
  expect tab.texts(css("#findings-green .tag"))[..2] == ["Too lenient", "Too lenient"]
  expect tab.count(css("#findings-green :is(.specimen, .own, .own-label)")) == 0
  sentences = tab.texts(css("#findings-green .part p"))
  expect sentences[0].starts_with("You've put every spotted orange in Export,")
  expect sentences[1].starts_with("You've put every spotted orange in Export or Local,")
  expect tab.texts(css(".advice strong")) == ["Fooled by scattered green"]
}

fn not_right(tab: BrowserTab, column: Int) -> List<Text> {
  tab.texts(css(".not-right tbody td:nth-child({column})"))
}

test "the oranges that she didn't get right come ten at a time, and are sorted by their amounts" {
  tab = open_result(Candidate.asleep.sit())
  expect not_right(tab, 1).join(" ") == "1 2 3 4 5 6 7 8 9 10" and tab.is_visible("1–10 of 78")
  expect not_right(tab, 6) == List.filled(10, "Too slow")

  for _ in 0..2 { tab.click(css(".not-right th button", showing: "Scars")) }
  expect not_right(tab, 2)[..6] == ["16.0%", "16.0%", "13.5%", "13.5%", "12.0%", "12.0%"]
  expect not_right(tab, 5)[..6] == List.filled(6, "Juice")
}

// Whether she's told to drill more, and whether to answer sooner.
fn told(candidate: Candidate, pass_mark: PassMark) -> (Bool, Bool) {
  tab = open_result(candidate.sit(settings: Settings { ..usual_settings, pass_mark }))
  (
    tab.has_text(css(".to-work-on"), "drill more"),
    tab.has_text(css(".to-work-on"), "Answer sooner"),
  )
}

test "a failed result with no advice tells her to drill more, and to answer sooner if she was slow" {
  set_time_limit(120s)
  expect told(:asleep, 80) == (true, true)
  expect told(:slow_on_four, 100) == (true, true)
  expect told(:low_on_mixed, 100) == (true, false)

  // These two pass, and the last has advice.
  expect told(:right, 80) == (false, false)
  expect told(:slow_on_four, 80) == (false, false)
  expect told(:strict_on_five, 80) == (false, false)
}

fn steadiness(tab: BrowserTab, defect: Str) -> List<Text> {
  tab.texts(css("#findings-{defect} .part", showing: "Steadiness"))
}

test "steadiness has five figures, and takes more oranges to tell only if it's not sure yet" {
  tab = open_result(Candidate.strict_on_four.sit())
  expect steadiness(tab, "scar") == [
    "Steadiness Not sure yet Around your export line of 2.5%, your calls waver from about 2.2% to 2.8% "
      + "of the peel scarred. Steady is 2.0% to 3.0%, or narrower. It takes more oranges to tell.",
  ]
  green = steadiness(tab, "green")[0]
  expect green.starts_with("Steadiness Steady ") and green.ends_with(", or narrower.")
}

test "her report lists her latest four tests and her first, and opens any" {
  set_time_limit(120s)
  sat: List<Candidate> = [
    :all_in_local, :right, :right, :low_on_eighteen, :low_on_mixed, :strict_on_five, :slow_on_four,
  ]
  tab = open_on(ana_after(List.filled_by(7, at => sat[at].sit(day: at + 1))))
  tab.click(role(:tab, "Report"))
  expect shown_standing(tab) == "Signed off Tested Mar 7, 2027"
  expect tab.texts(css(".kept tbody tr")) == [
    "7 Mar 7, 2027 Passed 74 20 24 24 Open Delete",
    "6 Mar 6, 2027 Failed 73 19 24 24 Open Delete",
    "5 Mar 5, 2027 Passed 72 24 24 24 Open Delete",
    "4 Mar 4, 2027 Failed 60 20 20 20 Open Delete",
    "1 Mar 1, 2027 Failed 39 12 12 12 Open Delete",
  ]

  for number in [7, 4, 1] {
    tab.click("Open test {number}")
    expect tab.is_visible("Finished on Mar {number}, 2027")
    tab.click("Close the result")
  }

  // The example is somebody else's.
  tab.click("See an example")
  expect tab.count(css(".kept, .standing")) == 0
}

fn all_but_her_standing(tab: BrowserTab) -> List<Text> {
  tab.texts(css(".result > :not(.present)"))
}

// Returns her standing, once her result has been seen to give that, and otherwise read as it did.
fn standing_beside(tab: BrowserTab, result: [Text]) -> Text {
  tab.click(role(:tab, "Report"))
  found = shown_standing(tab)
  tab.click("Open test 1")
  expect all_but_her_standing(tab) == result and shown_standing(tab) == found
  found.replace(" Tested Mar 1, 2027", ".")
}

test "new settings and drilling leave a result as it was, and her standing follows the settings" {
  set_time_limit(180s)
  tab = open_result(Candidate.strict_on_four.sit())
  result = all_but_her_standing(tab)
  tab.click(role(:tab, "Drill"))
  put_in(tab, "Juice")
  for (field, value, why) in [
    (
      "Green, local limit in percent",
      "20",
      "The local limit for green has gone from 18.0% to 20.0%.",
    ),
    ("Pace", "7 s an orange", "The pace has gone from 8 to 7 seconds."),
    ("Pass mark", "85%", "The pass mark has gone from 80% to 85%, which that test doesn't reach."),
  ] {
    set_settings(tab, [(field, value)])
    expect standing_beside(tab, result) == "Retest due. {why}"
    changing_limits(tab)
    for button in ["Use the usual ones", "Save the limits"] { tab.click(button) }
    expect standing_beside(tab, result) == "Signed off."
  }

  set_settings(tab, [("Pace", "10 s an orange"), ("Pass mark", "70%")])
  expect standing_beside(tab, result) == "Signed off."
}

const later_test = "Ana has finished a later test, so this result isn't for signing."

test "a pass that she has since failed says so, and has no line to sign, even once that's deleted" {
  set_time_limit(120s)
  tab = open_on(ana_after([Candidate.right.sit(), Candidate.asleep.sit()]))
  open_first(tab)
  (on_screen, on_paper) = (tab.texts(css(".result")), printed(tab))
  expect on_paper
    == "Test result for Ana Test 1 · Finished on Mar 1, 2027 | Standing now: Not passed | {later_test}"
  expect tab.is_visible("Test 1") and tab.is_visible(later_test)
  expect scores(tab).starts_with("Passed.") and shown_standing(tab).starts_with("Not passed")

  tab.click("Close the result")
  tab.click("Open test 2")
  expect printed(tab)
    == "Test result for Ana Test 2 · Finished on Mar 1, 2027 | Standing now: Not passed | Supervisor's signature"
  expect tab.is_visible("Test 2") and not tab.is_visible(later_test)
  expect scores(tab).starts_with("Failed.") and shown_standing(tab).starts_with("Not passed")

  tab.click("Close the result")
  delete_test(tab, 2)
  tab.click("Open test 1")
  expect tab.texts(css(".result")) == on_screen and printed(tab) == on_paper
}

type Happening = pass | failure | latest_deleted | pace_changed

// Ana's record after her first test and these, and how that test's printout should then end.
fn after(first: Candidate, happenings: [Happening]) -> (Packhouse, Text) {
  var house = ana_after([first.sit()]), has_passed = first == :right, has_later = false, pace = 8
  for happening in happenings {
    (ana, kept) = (house.current().record_id(), house.current().results.kept)
    match happening {
      :pass | :failure => {
        (has_passed, has_later) = (happening == :pass, true)
        house.keep_exam(ana, (if has_passed { Candidate.right } else { :asleep }).sit())
      }
      :latest_deleted => if kept.size > 1 { house.delete_exam(ana, kept[kept.size - 1]) }
      :pace_changed => {
        pace = if pace == 8 { 7 } else { 8 }
        house.set_settings(Settings { ..usual_settings, pace })
      }
    }
  }

  label = if not has_passed {
    "Not passed"
  } else if pace == 8 {
    "Signed off"
  } else {
    "Retest due"
  }

  (house, "Standing now: {label} | {if has_later { later_test } else { "Supervisor's signature" }}")
}

test "whatever happens while a result is open, its printout has her standing and any later test" {
  set_time_limit(180s)
  first = each(Candidate.right, Candidate.asleep)
  tab = open_result(first.sit())
  for one in Happening.all {
    for other in Happening.all {
      (house, ending) = after(first, [one, other])
      save_elsewhere(tab, house)
      expect printed(tab) == "Test result for Ana Test 1 · Finished on Mar 1, 2027 | {ending}"
    }
  }
}

test "a result has its own sorter's standing, and not that of whoever has the belt" {
  var house = ana_after([Candidate.right.sit()])
  house.switch_to(1)
  tab = open_on(house)
  for button in ["Crew", "Report for Ana", "Open test 1"] { tab.click(button) }
  expect tab.is_visible("Test 1") and shown_standing(tab) == "Signed off Tested Mar 1, 2027"
  expect printed(tab)
    == "Test result for Ana Test 1 · Finished on Mar 1, 2027 | Standing now: Signed off | Supervisor's signature"
}

test "an open result goes if another tab hands over the belt or starts her over" {
  var house = ana_after([Candidate.right.sit()])
  tab = open_on(house)
  open_first(tab)
  if each(false, true) { house.switch_to(1) } else { house.clear_record(2, 9) }
  save_elsewhere(tab, house)
  expect tab.count(css(".result")) == 0 and shown_standing(tab) == "Not tested"
}

test "a result, and the list of them, fit a phone" {
  tab = open_result(Candidate.low_on_eighteen.sit())
  tab.resize(360, 640)
  expect not tab.overflows_horizontally(css("html"))
  tab.click("Close the result")
  expect not tab.overflows_horizontally(css("html"))
}

// She has every fault that there is, so her result is as long as any.
fn worst_exam() -> Exam {
  habit = Habit { cutoff: 0.4, noise: 0.7, spots_look: 3.0 }
  eye = Eye { scar: habit, green: habit, shape: Habit { ..habit, spots_look: 1.0 } }
  var rng = random.new(87)
  answers = paper(usual_limits, 1).map(fruit => some(eye.choose(fruit, usual_limits, edit rng)))
  Exam { ..Candidate.right.sit(), answers }
}

test "the longest result prints by itself on one page, with a line to sign or word of a later test" {
  has_later = each(false, true)
  var house = ana_after([worst_exam()] + if has_later { [Candidate.right.sit()] } else { [] })

  // Every reason for a retest applies.
  house.set_settings(Settings { limits: samples.limits_of(10, 10), pace: 3, pass_mark: 100 })
  tab = open_on(house)
  open_first(tab)
  expect tab.count(css(".advice li")) == 11
  expect tab.is_visible("Print") and not tab.is_visible("Supervisor's signature")

  // With half an inch of margin, this is as wide as A4 and as high as US Letter.
  tab.resize(697, 960)
  tab.set_printing(true)
  expect tab.texts(css("body")) == tab.texts(css(".result"))
  expect not tab.is_visible("Print") and tab.texts(css(".findings .tag")).size == 11
  page = tab.bounding_box(css(".page"))
  line = tab.bounding_box(css(if has_later { ".result > .alert" } else { ".signature" }))
  expect page.height <= 960.0 and line.y + line.height <= page.y + page.height
  expect not tab.overflows_horizontally(css("html"))
}

test "an open result comes back with the belt, and neither it nor the example outlasts the screen" {
  set_time_limit(120s)
  var house = ana_after([Candidate.right.sit()])
  tab = open_on(house)
  open_first(tab)
  house.switch_to(1)
  save_elsewhere(tab, house)
  tab.click("See an example")
  for (id, heading) in [(2, "Test result for Ana"), (1, "Report for Guest")] {
    house.switch_to(id)
    save_elsewhere(tab, house)
    expect tab.is_visible(heading)
  }

  tab.click("See an example")
  for button in ["Crew", "Report for Ana"] { tab.click(button) }
  expect tab.texts(css(".screen > header h2")) == ["Report for Ana"]
}
