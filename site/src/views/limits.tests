import test_tabs { BrowserTab, css, open_tab, role, wait }
import ../page_helpers {
  changing_limits, is_in_sight, on_belt, open_after, put_in, saved, saved_text, scroll, set_limit,
}
import ../rules/grading { Allowance, Defect, Limits, Line, usual_limits }
import ../rules/samples { judged }

with test_tabs

test "the welcome leads to an orange at each limit" {
  tab = open_after([])
  expect tab.texts(css(".allowances li"))[1] == "Green Export to 6.0% Local to 18.0%"
  tab.click("See what those limits look like")
  expect tab.texts(css("figcaption")) == [
    "Export limit 3.0% of the peel scarred",
    "Local limit 10.0% of the peel scarred",
    "Export limit 6.0% of the peel green",
    "Local limit 18.0% of the peel green",
    "Export limit 10.0% out of round",
    "Local limit 24.0% out of round",
  ]

  // The belt is out of sight, so its keys do nothing.
  wait(1s)
  tab.press("1")
  expect saved(tab).current().graded == 0
  tab.click("Go to the belt")
  expect tab.is_visible("The orange to grade")
}

test "saved limits grade the next orange, and leave the last one as it was marked" {
  tab = open_after(judged(:green, [70], :export))
  expect tab.texts(css(".feedback h2")) == ["Local, not Export"]
  changing_limits(tab)
  tab.type("Green, export limit in percent", "8")
  tab.type("Green, local limit in percent", "25")
  expect tab.is_visible("25.0% of the peel green")
  expect tab.has_text(
    css("footer"),
    "Saving keeps everyone's past choices, right or missed as they were.",
  )
  tab.click("Save the limits")
  expect saved(tab).limits == Limits { ..usual_limits, green: Allowance { export: 80, local: 250 } }
  tab.click("Drill")
  expect tab.texts(css(".feedback h2")) == ["Local, not Export"]
  expect tab.is_visible("The limits for green have changed since, so it doesn't move your lines.")
  put_in(tab, "Local")
  expect saved(tab).current().history.map(it => it.limits) == [usual_limits, saved(tab).limits]

  changing_limits(tab)
  tab.click("Use the usual ones")
  tab.click("Save the limits")
  expect saved(tab).limits == usual_limits
}

// Everything on the page that says whether a choice was right.
fn marks(tab: BrowserTab) -> List<Text> {
  var found = List<Text>()
  for (screen, selector) in [
    ("Drill", ".crate p, .feedback h2, .feedback li"),
    ("Report", ".figures div, .log td:nth-child(5), .log td:nth-child(7)"),
    ("Crew", "tbody td:nth-child(3)"),
  ] {
    tab.click(role(:tab, screen))
    found += tab.texts(css(selector)) + ["{tab.count(css(".pips .right"))} right pips"]
  }

  found
}

test "no change to any limit marks a past choice again, on any screen" {
  set_time_limit(120s)
  defect = each(Defect.scar, Defect.green, Defect.shape)
  (line, change) = (each(Line.export, Line.local), each(-1, 1))

  // Moving this limit would change her orange's grade.
  limit = usual_limits.at(defect, line)
  tab = open_after(judged(defect, [limit + change * 5], line.better))
  before = marks(tab)
  set_limit(tab, "{defect.label}, {line.name}", limit / 10 + change)
  expect saved(tab).limits.at(defect, line) == limit + 10 * change
  expect marks(tab) == before and before.size == 14
}

test "a change that isn't saved grades nothing, outlasts another screen, and can be canceled" {
  tab = open_after(judged(:scar, [40], :export))
  changing_limits(tab)
  tab.type("Scars, export limit in percent", "5")
  tab.click("Drill")
  expect tab.texts(css(".feedback h2")) == ["Local, not Export"]
  expect tab.is_visible("It counts toward your lines for scars.")
  tab.click("Limits")
  expect tab.is_visible("5.0% of the peel scarred")
  tab.click("Cancel")
  expect tab.is_visible("3.0% of the peel scarred") and tab.is_focused("Change the limits")
  expect saved(tab).limits == usual_limits
}

// What saving would change. The notice has to show exactly when there's something.
fn unsaved(tab: BrowserTab) -> List<Text> {
  listed = tab.texts(css("footer li"))
  expect tab.is_visible("Not saved yet") == not listed.is_empty()
  listed
}

test "a limit that isn't saved is listed, with a notice that's in sight however she scrolls" {
  set_time_limit(120s)
  (width, height) = each((1366, 650), (390, 664))
  tab = open_after([])
  tab.resize(width, height)
  expect unsaved(changing_limits(tab)).is_empty()

  tab.type("Scars, export limit in percent", "6")
  tab.click("Drill")
  expect tab.texts(css(".allowances li"))[0] == "Scars Export to 3.0% Local to 10.0%"
  tab.click("Limits")
  expect unsaved(tab) == ["The export limit for scars, from 3.0% to 6.0%"]
  for (pixels, ends) in [(-9000, [true, false]), (100, [false, false]), (9000, [false, true])] {
    scroll(tab, pixels)
    expect ["h1", "footer"].map(it => is_in_sight(tab, css(it), height)) == ends
    expect is_in_sight(tab, css(".unsaved"), height)
  }

  tab.type("Scars, export limit in percent", "3")
  expect unsaved(tab).is_empty()
  for button in ["Cancel", "Save the limits"] {
    tab.type("Scars, export limit in percent", "6")
    expect unsaved(tab).size == 1
    tab.click(button)
    expect unsaved(tab).is_empty()
    tab.click("Change the limits")
  }
}

// Each setting's field and a value to put in it. Then its name, its usual value and that one, as
// they're listed.
const all_changes: List<(Text, Text, Text, Text, Text)> = [
  ("Scars, export limit in percent", "2", "The export limit for scars", "3.0%", "2.0%"),
  ("Scars, local limit in percent", "11", "The local limit for scars", "10.0%", "11.0%"),
  ("Green, export limit in percent", "7", "The export limit for green", "6.0%", "7.0%"),
  ("Green, local limit in percent", "12", "The local limit for green", "18.0%", "12.0%"),
  ("Shape, export limit in percent", "1", "The export limit for shape", "10.0%", "1.0%"),
  ("Shape, local limit in percent", "25", "The local limit for shape", "24.0%", "25.0%"),
  ("Pace", "15 s an orange", "The pace", "8 s", "15 s"),
  ("Pass mark", "55%", "The pass mark", "80%", "55%"),
]

test "every setting that differs from what's saved is listed, whichever tab it was changed in" {
  set_time_limit(120s)
  (one, other) = (changing_limits(open_after([])), changing_limits(open_tab("/")))
  var listed_in_other = List<Text>()
  for (field, value, name, usual, changed) in all_changes {
    one.type(field, value)
    expect unsaved(one) == ["{name}, from {usual} to {changed}"]
    expect unsaved(other) == listed_in_other
    for button in ["Save the limits", "Change the limits"] { one.click(button) }
    listed_in_other.push("{name}, from {changed} to {usual}")
    expect unsaved(one).is_empty() and unsaved(other) == listed_in_other
  }

  one.click("Use the usual ones")
  expect unsaved(one) == listed_in_other
  other.click("Save the limits")
  expect unsaved(one).is_empty() and unsaved(other).is_empty()
}

test "a tab that's given the mark which another has saved only lists its own pace" {
  (first, second) = (changing_limits(open_after([])), changing_limits(open_tab("/")))
  first.type("Pass mark", "95%")
  first.click("Save the limits")
  expect unsaved(second) == ["The pass mark, from 95% to 80%"]
  second.type("Pace", "10 s an orange")
  expect unsaved(second) == ["The pace, from 8 s to 10 s", "The pass mark, from 95% to 80%"]
  second.type("Pass mark", "95%")
  expect unsaved(second) == ["The pace, from 8 s to 10 s"]
  second.click("Save the limits")
  expect (saved(first).settings().pace, saved(first).settings().pass_mark) == (10, 95)
}

test "settings that the browser wouldn't store aren't shown as saved until it does" {
  tab = open_after([])
  tab.set_storage_full(true)
  set_limit(tab, "Scars, export", 6)
  tab.click("Dismiss")
  expect unsaved(tab) == ["The export limit for scars, from 3.0% to 6.0%"]

  tab.set_storage_full(false)
  if each(false, true) {
    for button in ["Change the limits", "Save the limits"] { tab.click(button) }
    expect unsaved(tab).is_empty() and saved(tab).limits.scar.export == 60
  } else {
    set_limit(open_tab("/"), "Scars, export", 5)
    expect unsaved(tab) == ["The export limit for scars, from 5.0% to 6.0%"]
  }
}

test "an export limit can't be put above its local limit" {
  tab = changing_limits(open_after([]))
  tab.press_in("Scars, export limit in percent", "end")
  tab.press("right")
  tab.click("Save the limits")
  expect saved(tab).limits.scar == Allowance { export: 100, local: 100 }
}

const scarred = "Local limit: 10.0% of the peel scarred"

// Which of three points are scarred, from left to right across the middle of that orange.
fn scars_across(tab: BrowserTab) -> List<Bool> {
  canvas = css("[aria-label='{scarred}'] canvas")
  width = tab.bounding_box(canvas).width
  [0.3, 0.5, 0.8].map(across => tab.color_at(canvas, across * width, 0.55 * width).r < 170)
}

test "the peel follows a drag" {
  tab = open_after([])
  tab.click("Limits")
  expect scars_across(tab)[..2] == [true, true]
  tab.point_at(scarred, 50.0, 90.0)
  tab.pointer_down()
  tab.point_at(scarred, 120.0, 90.0)
  wait(1s)
  tab.pointer_up()
  wait(1s)
  expect scars_across(tab) == [false, false, true]
}

test "the limits can be seen as scattered spots" {
  tab = open_after([])
  tab.click("Limits")
  tab.click("Scattered spots")
  expect scars_across(tab)[..2] != [true, true] and tab.is_visible("10.0% of the peel scarred")
}

test "going back to the usual limits changes nothing else, and nothing at all until it's saved" {
  set_time_limit(120s)
  tab = open_after(judged(:scar, [20, 40, 120], :local))
  tab.click("Crew")
  tab.click("Add a sorter")
  tab.type("Name", "Ana")
  tab.press("enter")
  tab.click("Drill Ana")
  for bin in ["Export", "Local", "Juice"] { put_in(tab, bin) }
  set_limit(tab, "Scars, export", 5)
  (before, text) = (saved(tab), saved_text(tab))

  for button in ["Change the limits", "Use the usual ones", "Cancel"] { tab.click(button) }
  expect saved_text(tab) == text and before.limits != usual_limits

  for button in ["Change the limits", "Use the usual ones", "Save the limits"] { tab.click(button) }
  expect saved(tab).limits == usual_limits and saved(tab).sorters == before.sorters
  expect saved(tab).sorters.map(it => "{it.name} {it.history.size}") == ["Guest 3", "Ana 3"]
}

fn pace_and_mark(tab: BrowserTab) -> Text { tab.texts(css(".exam-settings p"))[0] }

test "the pace and the pass mark are saved with the limits, and leave the drill alone" {
  tab = open_after(judged(:scar, [20, 40, 120], :local))
  (before, orange) = (saved(tab), on_belt(tab))
  tab.click("Limits")
  expect pace_and_mark(tab) == "The pace is 8 s an orange, and the pass mark is 80%."

  for button in ["Cancel", "Save the limits"] {
    expect saved(tab) == before
    tab.click("Change the limits")
    tab.type("Pace", "3 s an orange")
    tab.type("Pass mark", "100%")
    tab.click(button)
  }

  tab.reload()
  tab.click("Limits")
  expect pace_and_mark(tab) == "The pace is 3 s an orange, and the pass mark is 100%."
  expect saved(tab).sorters == before.sorters and on_belt(tab) == orange

  // A change to a limit keeps them, and the usual ones are brought back together.
  set_limit(tab, "Scars, export", 5)
  expect pace_and_mark(tab) == "The pace is 3 s an orange, and the pass mark is 100%."
  for button in ["Change the limits", "Use the usual ones", "Save the limits"] { tab.click(button) }
  expect saved(tab) == before
}

test "the pace runs from 3 s to 15 s, and the mark from 50% to 100% in fives" {
  tab = changing_limits(open_after([]))
  choices = tab.texts(css("option")).map(it => it.replace(" s an orange", ""))
  expect choices.join(" ")
    == "3 4 5 6 7 8 9 10 11 12 13 14 15 50% 55% 60% 65% 70% 75% 80% 85% 90% 95% 100%"
}

test "a mark of 50% brings a warning as soon as it's chosen, and for as long as it stands" {
  warning = "At a mark of 50%, a sorter can pass by using just one bin."
  tab = open_after([])
  tab.click("Limits")
  for button in ["Cancel", "Save the limits"] {
    tab.click("Change the limits")
    tab.type("Pass mark", "55%")
    expect not tab.is_visible(warning)
    tab.type("Pass mark", "50%")
    expect tab.is_visible(warning) and saved(tab).settings().pass_mark == 80
    tab.click(button)
    expect tab.is_visible(warning) == (button != "Cancel")
  }
}
