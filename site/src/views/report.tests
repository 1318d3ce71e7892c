import test_tabs { BrowserTab, css }
import ../page_helpers { on_report, open_after, saved, set_limit }
import ../rules/evidence { Judgement }
import ../rules/grading { usual_limits }
import ../rules/samples { judged, sharp_on_scars }

with test_tabs

test "a sharp sorter's lines are given in figures, and as oranges" {
  tab = on_report(open_after(sharp_on_scars))
  expect tab.texts(css("#findings-scar .tag"))
    == ["Too strict", "Too lenient", "Steady", "Not fooled"]
  expect tab.texts(css("#findings-scar .part p"))[0]
    == "You draw it at about 2.0%, and probably between 1.9% and 2.2%. The limit is 3.0%."
  expect tab.texts(css("#findings-scar .specimen figcaption")) == [
    "Your line 2.0% of the peel scarred",
    "The limit 3.0% of the peel scarred",
    "Your line 13.8% of the peel scarred",
    "The limit 10.0% of the peel scarred",
  ]
}

test "the figures at the top count all her oranges, and score and time the last twenty" {
  // Of the last twenty, four are strict misses and five are lenient ones.
  timed = sharp_on_scars.map(it => Judgement {
    ..it,
    took_ms: if it.fruit.is_scattered { 2500 } else { 9000 },
  })

  expect on_report(open_after(timed)).texts(css(".figures div"))
    == ["Oranges graded 30", "Right, of the last 20 11", "Usual time for each 2.5 s"]
}

test "until she has judged both sides, it says what's missing and gives no line" {
  mixed = Judgement {
    fruit: grading.Fruit { green: 100, scar: 25 },
    chosen: :local,
    limits: usual_limits,
  }

  history = judged(:green, [20], :export)
    + judged(:green, [30, 70], :local)
    + [mixed]
    + judged(:shape, [50, 60, 70, 150, 160], :export)
  tab = on_report(open_after(history))
  expect tab.has_text(css("#findings-green"), "From 3 oranges with no other defect")
  expect tab.texts(css("#findings-green .part p"))[..2] == [
    "Nothing is said until you've judged 1 more within the limit and 2 more over the limit.",
    "Nothing is said until you've judged 3 more over the limit.",
  ]
  expect tab.texts(css("#findings-shape .part p"))[0]
    == "Nothing is said until you've judged 1 more over the limit."
  expect tab.texts(css(".findings .tag")) == List.filled(11, "Too early")
  expect tab.count(css(".findings .specimen, .findings .own, .findings .zone")) == 0
}

test "the example keeps to the usual limits, which its sorter was drilled on" {
  tab = open_after([])
  set_limit(tab, "Scars, export", 2)
  on_report(tab)
  tab.click("See an example")
  expect tab.texts(css("#findings-scar .limit-label"))[0] == "Limit 3.0%"
}

test "the example finds the pretend sorter's habits, and leaves the real record alone" {
  tab = on_report(open_after([]))
  expect tab.is_visible("You haven't graded any oranges yet, so there's nothing to report.")
  tab.click("See an example")
  expect tab.texts(css("#findings-scar .tag")) == ["Too strict", "Too strict", "Steady", "Fooled"]
  expect tab.texts(css("#findings-green .tag"))[2] == "Inconsistent"
  expect tab.texts(css("#findings-shape .tag")) == ["On the line", "On the line", "Steady"]
  tab.click("Back to my report")
  expect tab.is_visible("Report for Guest") and saved(tab).current().graded == 0
}

// The middle of each shape in the chart for scars, in the window's pixels.
fn middles(tab: BrowserTab, selector: Str) -> List<(F64, F64)> {
  tab.bounding_boxes(css("#findings-scar svg {selector}"))
    .map(box => (box.x + box.width / 2.0, box.y + box.height / 2.0))
}

test "the chart puts each orange in its chosen row, and her lines between the right ones" {
  tab = on_report(open_after(sharp_on_scars + judged(:green, [70], :local)))
  (dots, rows) = (middles(tab, "circle"), middles(tab, ".bin-row"))
  (limits, own) = (middles(tab, ".limit"), middles(tab, ".own"))
  expect dots.size == 30 and middles(tab, "circle.spots") == dots[15..]
  expect rows.map(row => dots.count(dot => (dot.1 - row.1).abs() < 17.0)) == [10, 14, 6]

  // Eighteen are within the export limit, and none is between the limits. She kept ten for export,
  // and sent six for juice.
  expect limits.map(line => dots.count(dot => dot.0 < line.0)) == [18, 18]
  expect own.map(line => dots.count(dot => dot.0 < line.0)) == [10, 24]
  expect tab.texts(css("#findings-scar svg text"))
    == ["Limit 3.0%", "You 2.0%", "Limit 10.0%", "You 13.8%"]

  // The tint in the row for local sale runs from one limit to the other.
  tint = tab.bounding_box(css("#findings-scar .correct.grade-local"))
  expect tint.x.is_near(limits[0].0, 1.0) and (tint.x + tint.width).is_near(limits[1].0, 1.0)

  // Her wobble is 5% each way, and the limits are a ratio of 10 to 3 apart.
  zone = tab.bounding_boxes(css("#findings-scar .zone"))[0]
  expect (zone.width / tint.width).is_near(2.0 * 1.05.ln() / (10.0 / 3.0).ln(), 0.003)
}

test "the chart only draws an orange as spots where its key has them" {
  defect = each(grading.Defect.scar, grading.Defect.green, grading.Defect.shape)
  tab = on_report(open_after(judged(defect, [200], :juice, is_scattered: true)))
  part = "#findings-{defect.name}"
  expect tab.count(css("{part} svg circle")) == 1
  expect tab.count(css("{part} circle.spots")) == tab.count(css("{part} .key-spots"))
}

test "far lines are shown where she draws them, in words, on the chart and as oranges" {
  tab = on_report(open_after(samples.very_lenient))
  expect tab.texts(css("#findings-scar .tag"))
    == ["Too lenient", "Too lenient", "Steady", "Not fooled"]
  expect tab.texts(css("#findings-scar .part p"))[0]
    == "You draw it at about 15.1%, and probably between 14.3% and 16.1%. The limit is 3.0%."
  expect tab.texts(css("#findings-scar .own-label")) == ["You 15.1%", "You 19.6%"]
  expect tab.texts(css("#findings-scar .specimen figcaption"))[0]
    == "Your line 15.1% of the peel scarred"

  // She exported twenty, and juiced the last eight.
  dots = middles(tab, "circle")
  expect middles(tab, ".own").map(line => dots.count(dot => dot.0 < line.0)) == [20, 28]
}

test "a large effect of spots is given in full" {
  expect on_report(open_after(samples.badly_fooled))
    .texts(css("#findings-scar .part p"))[3]
    .starts_with("You allow about 304% more in spots than in one patch.")
}

test "spots that fool her one way at each line don't cancel out" {
  tab = on_report(open_after(samples.fooled_both_ways))
  expect tab.texts(css("#findings-scar .tag"))[3] == "Fooled"
  expect tab.texts(css(".advice strong")) == ["Fooled by scattered scars"]
  expect tab.texts(css("#findings-scar .part p"))[3]
    .starts_with("You allow about 89% more in spots than in one patch at the export line.")
}

test "a line that's too far out to measure says so, and has no figure or orange" {
  tab = on_report(open_after(samples.juices_once))
  expect tab.texts(css("#findings-scar .tag"))[..3] == ["On the line", "Too lenient", "Steady"]
  expect tab.texts(css("#findings-scar .part p"))[1]
    == "You draw it too far out to measure, since only oranges from 0.8% to 75.0% count. The limit is 10.0%."
  expect tab.texts(css("#findings-scar .own-label")) == ["You 3.0%"]
  expect tab.count(css("#findings-scar .specimen")) == 2
}

test "the labels of two lines that are close together are apart, and fit a phone" {
  at_the_edge = samples.Bins {
    export: [10, 20, 25, 640, 660],
    local: [680, 700],
    juice: [720, 740],
  }

  history = each(samples.juices_over_two_percent, at_the_edge.in_both_patterns())
  tab = on_report(open_after(history))
  tab.resize(360, 640)
  [left, right] =
    tab.bounding_boxes(css("#findings-scar .own-label")) else panic("she has two lines")
  expect left.x >= 0.0 and left.x + left.width + 6.0 < right.x and right.x + right.width <= 360.0
}
