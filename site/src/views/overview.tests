import test_tabs { BrowserTab, css }
import ../page_helpers { on_report, open_after }
import ../rules/samples { judged, sharp_on_scars }

with test_tabs

// Where a marker is, as fractions of the map's width and height.
fn place(tab: BrowserTab, marker: Str) -> (F64, F64) {
  (map, circle) = (tab.bounding_box(css(".map")), tab.bounding_box(css(".marker{marker} circle")))
  (
    (circle.x + circle.width / 2.0 - map.x) / map.width,
    (circle.y + circle.height / 2.0 - map.y) / map.height,
  )
}

test "each leaning gets its own advice, and its place on the map" {
  tab = on_report(open_after(sharp_on_scars))
  expect tab.texts(css(".advice li")) == [
    "Too strict on scars, at the export line Fruit that's fit for Export is going to Local. Let it through, right up to the limit.",
    "Too lenient on scars, at the local line Fruit that belongs in Juice is passing as Local. Draw the line sooner.",
  ]

  // Her lines are at 2/3 and 1.38 of the limits, and each doubling is 44% of the map.
  expect tab.count(css(".marker")) == 2
  expect place(tab, ".export").0.is_near(0.243, 0.005)
    and place(tab, ".local").0.is_near(0.704, 0.005)
  expect place(tab, ".export").1 > 0.7

  // The local line's bar runs from 12.7% to 15.1%, give or take its round ends.
  (map, bar) = (tab.bounding_box(css(".map")), tab.bounding_box(css(".marker.local line")))
  expect (bar.width / map.width).is_near(0.44 * (15.1 / 12.7).log2(), 0.008)
}

test "the example's strictness and inconsistency are in different parts of the map" {
  tab = on_report(open_after([]))
  tab.click("See an example")
  expect tab.texts(css(".advice strong")) == [
    "Too strict on scars, at the export line",
    "Too strict on scars, at the local line",
    "Fooled by scattered scars",
    "Inconsistent on green",
  ]
  expect tab.has_text(css(".advice"), "Spots add up to more than they seem.")

  (scar, green, shape) =
    (place(tab, ".scar.local"), place(tab, ".green.local"), place(tab, ".shape.local"))
  expect scar.0 < 0.35 and scar.1 > 0.5 and green.1 < 0.4
  expect shape.0.is_near(0.5, 0.06) and shape.1 > 0.5
}

test "there's no advice and no marker before she has judged both sides" {
  history = judged(:scar, [10], :export) + judged(:scar, [14, 16, 18, 20, 22, 24, 26, 28], :local)
  tab = on_report(open_after(history))
  expect tab.count(css(".advice li, .marker")) == 0
    and tab.has_text(css(".overview"), "It's too early to say.")
}

test "someone with no fault is told how many lines that rests on" {
  history = judged(:scar, [20, 24, 28], :export) + judged(:scar, [33, 38, 44], :local)
  tab = on_report(open_after(history))
  expect tab.has_text(css(".overview"), "Nothing stands out so far, with 1 of your 6 lines found.")
}

test "the map widens to hold far lines, and a steady sorter is only told to move them" {
  tab = on_report(open_after(samples.juices_over_two_percent))
  expect tab.texts(css(".advice strong"))
    == ["Too strict on scars, at the export line", "Too strict on scars, at the local line"]
  expect tab.has_text(css(".overview .key"), "The map runs from 1/8 of the limit to 8 times it.")

  // Both lines are at 1.9%, and each doubling is now a third of 44% of the map.
  expect place(tab, ".export").0.is_near(0.5 + 0.44 / 3.0 * (1.9 / 3.0).log2(), 0.005)
  expect place(tab, ".local").0.is_near(0.5 + 0.44 / 3.0 * (1.9 / 10.0).log2(), 0.005)
}

test "a line that's too far out to measure is at the map's edge, with no bar" {
  tab = on_report(open_after(samples.juices_once))
  expect place(tab, ".local").0.is_near(0.94, 0.005) and tab.count(css(".marker.local line")) == 0
  expect place(tab, ".export").0.is_near(0.5, 0.005) and tab.count(css(".marker.export line")) == 1
}

test "so is one that's within a trace, which has no orange either" {
  tab = on_report(open_after(samples.exports_once))
  expect tab.texts(css("#findings-scar .tag"))[..2] == ["Too strict", "On the line"]
  expect tab.texts(css("#findings-scar .part p"))[0]
    == "You draw it too far out to measure, since only oranges from 0.8% to 75.0% count. The limit is 3.0%."
  expect tab.texts(css("#findings-scar .specimen figcaption"))
    == ["Your line 10.0% of the peel scarred", "The limit 10.0% of the peel scarred"]
  expect place(tab, ".export").0.is_near(0.06, 0.005) and tab.count(css(".marker.export line")) == 0
  expect place(tab, ".local").0.is_near(0.5, 0.005) and tab.count(css(".marker.local line")) == 1
}

test "someone whose choices never disagree isn't mapped among the inconsistent" {
  tab = on_report(open_after(samples.crowded))
  (map, wobbly) = (tab.bounding_box(css(".map")), tab.bounding_box(css(".map .wobbly")))

  // A defect's two markers are on either side of its wobble.
  height = (place(tab, ".export").1 + place(tab, ".local").1) / 2.0
  expect height >= wobbly.height / map.height - 0.005
}
