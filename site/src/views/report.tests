import test_tabs { BrowserTab, css }
import ../drills { open_after, saved }
import ../rules/evidence { Judgement }
import ../rules/samples { judged, sharp_on_scars }

with test_tabs

fn open_report(history: [Judgement]) -> BrowserTab {
  tab = open_after(history)
  tab.click("Report")
  tab
}

test "a sharp sorter's lines are given in figures, and as oranges" {
  tab = open_report(sharp_on_scars)
  expect tab.texts(css("#findings-scar .tag"))
    == ["Too strict", "Too lenient", "Steady", "Not fooled"]
  expect tab.texts(css("#findings-scar .part p"))[0]
    == "You draw it at about 2.0%, and probably between 1.9% and 2.2%. The limit is 3.0%."
  expect tab.texts(css("#findings-scar figcaption")) == [
    "Your line 2.0% of the peel scarred",
    "The limit 3.0% of the peel scarred",
    "Your line 13.8% of the peel scarred",
    "The limit 10.0% of the peel scarred",
  ]
}

test "the figures at the top count all her oranges, and score and time the last twenty" {
  // Of the last twenty, four are strict misses and five are lenient ones.
  timed = sharp_on_scars.map(it => Judgement {
    ..it,
    took_ms: if it.fruit.is_scattered { 2500 } else { 9000 },
  })

  expect open_report(timed).texts(css(".figures div"))
    == ["Oranges graded 30", "Right, of the last 20 11", "Usual time for each 2.5 s"]
}

test "until she has judged both sides, it says what's missing and gives no line" {
  mixed = Judgement { fruit: grading.Fruit { green: 100, scar: 25 }, chosen: :local }
  tab = open_report(
    judged(:green, [20], :export)
      + judged(:green, [30, 70], :local)
      + [mixed]
      + judged(:shape, [50, 60, 70, 150, 160, 170], :export)
  )
  expect tab.has_text(css("#findings-green"), "From 3 oranges with no other defect")
  expect tab.texts(css("#findings-green .part p"))[..2] == [
    "Nothing is said until you've judged 1 more within the limit and 2 more over the limit.",
    "Nothing is said until you've judged 3 more over the limit.",
  ]
  expect tab.texts(css("#findings-shape .part p"))[0]
    == "You've kept every one above this line, so there's no telling where you draw it."
  expect tab.texts(css(".findings .tag")) == List.filled(11, "Too early")
  expect tab.count(css(".findings figure")) == 0
}

test "the example finds the pretend sorter's habits, and leaves the real record alone" {
  tab = open_report([])
  expect tab.is_visible("You haven't graded any oranges yet, so there's nothing to report.")
  tab.click("See an example")
  expect tab.texts(css("#findings-scar .tag")) == ["Too strict", "Too strict", "Steady", "Fooled"]
  expect tab.texts(css("#findings-green .tag"))[2] == "Inconsistent"
  expect tab.texts(css("#findings-shape .tag")) == ["On the line", "On the line", "Steady"]
  tab.click("Back to my report")
  expect tab.is_visible("Report for Guest") and saved(tab).current().graded == 0
}
