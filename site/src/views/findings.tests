import test_tabs { BrowserTab, css, role }
import ../page_helpers { on_report, open_after, set_limit }
import ../rules/evidence { Judgement }
import ../rules/grading { Fruit, usual_limits }
import ../rules/samples { Bins, judged, right_on_patches }

with test_tabs

fn scar_tags(tab: BrowserTab) -> List<Text> { tab.texts(css("#findings-scar .tag")) }

fn advice(tab: BrowserTab) -> List<Text> { tab.texts(css(".advice strong")) }

// A figure for a line is drawn on the chart, and as an orange.
fn figures_drawn(tab: BrowserTab) -> Int {
  tab.count(css(".findings .specimen, .findings .own, .findings .zone"))
}

const exports_everything = judged(:scar, [20, 24, 28, 40, 50, 60, 120, 150, 200], :export)

test "someone who exports everything is too lenient, with advice and references but no figures" {
  tab = open_after(exports_everything)
  expect tab.has_text(css(".references"), "you let through 6 that were over the export limit")
  tab.click(role(:tab, "Report"))
  expect scar_tags(tab) == ["Too lenient", "Too lenient", "Too early", "Too early"]
  expect tab.texts(css("#findings-scar .part p"))[..2] == [
    "You've put every one in Export, so there's no telling where you draw this line. The limit is 3.0%.",
    "You've put every one in Export or Local, so there's no telling where you draw this line. The limit is 10.0%.",
  ]
  expect figures_drawn(tab) == 0 and tab.count(css(".marker")) == 0
  expect advice(tab)
    == ["Too lenient on scars, at the export line", "Too lenient on scars, at the local line"]
  expect not tab.has_text(css(".overview"), "too early")
}

test "she isn't told until the third orange over the limit" {
  tab = open_after(exports_everything[..5])
  expect tab.count(css(".references")) == 0
  tab.click(role(:tab, "Report"))
  expect tab.texts(css(".findings .tag")) == List.filled(11, "Too early") and advice(tab).is_empty()
}

test "someone who juices everything is too strict, with advice but no figures" {
  tab = on_report(open_after(judged(:scar, [12, 16, 20, 40, 50, 60, 120, 150, 200], :juice)))
  expect scar_tags(tab) == ["Too strict", "Too strict", "Too early", "Too early"]
  expect tab.texts(css("#findings-scar .part p"))[0]
    == "You've put every one in Local or Juice, so there's no telling where you draw this line. The limit is 3.0%."
  expect figures_drawn(tab) == 0
  expect advice(tab)
    == ["Too strict on scars, at the export line", "Too strict on scars, at the local line"]
}

test "keeping everything is only too lenient once three were a tenth over the limit" {
  set_time_limit(120s)
  (more, verdict) = each((0, "Not sure yet"), (1, "Not sure yet"), (2, "Too lenient"))
  history = judged(:scar, [20, 24, 28, 31, 32] + List.filled(1 + more, 33), :export)
  tab = on_report(open_after(history))
  expect scar_tags(tab) == [verdict, "Too early", "Too early", "Too early"]
  expect advice(tab).size == if more == 2 { 1 } else { 0 }
}

test "someone who never juices is told so, and keeps her figure for the other line" {
  tab = on_report(open_after(samples.never_juices))
  expect scar_tags(tab) == ["On the line", "Too lenient", "Steady", "Not fooled"]
  expect advice(tab) == ["Too lenient on scars, at the local line"]
  expect tab.texts(css("#findings-scar .own-label")) == ["You 3.0%"]
  expect tab.count(css("#findings-scar .specimen")) == 2
  expect tab.count(css(".marker.export")) == 1 and tab.count(css(".marker.local")) == 0
}

const exports_all_spots = right_on_patches(Bins { export: [20, 24, 28, 40, 60, 90, 120, 200, 400] })

test "someone who exports all spotted fruit is fooled, beside the belt too, and only told that" {
  tab = on_report(open_after(exports_all_spots))
  expect scar_tags(tab)[3] == "Fooled" and advice(tab) == ["Fooled by scattered scars"]
  tab.click(role(:tab, "Drill"))
  expect tab.texts(css(".progress dl div"))[3] == "Scattered spots Fooled"
}

test "her lines then have no figure, range, orange or place, and name the pattern and its bins" {
  tab = on_report(open_after(exports_all_spots))
  sentences = tab.texts(css("#findings-scar .part p"))
  expect sentences[..2] == [
    "You've put every spotted orange in Export, so there's no telling where you draw this line. The limit is 3.0%.",
    "You've put every spotted orange in Export or Local, so there's no telling where you draw this line. The limit is 10.0%.",
  ]
  expect scar_tags(tab)[..2] == ["Too lenient", "Too lenient"]
  expect figures_drawn(tab) == 0 and tab.count(css(".marker, .own-label")) == 0
  expect sentences[2].starts_with("If your line were at the limit of 3.0%, your calls would waver")
}

test "a fooled sorter keeps her figure for just a line that she has crossed in both patterns" {
  set_time_limit(120s)
  (spots, tags, figures) = each(
    (
      Bins { export: [20, 24, 28, 40, 60, 90], local: [120, 200, 400] },
      "Too lenient, Too lenient",
      "You 5.5%",
    ),
    (
      Bins { export: [20, 24, 28, 40, 60, 90], local: [120, 200], juice: [250, 400] },
      "Too lenient, Too lenient",
      "You 5.0%, You 15.1%",
    ),
    (
      Bins { export: [], local: [12, 16, 20, 28, 40, 60, 90], juice: [110, 120, 150] },
      "Too strict, On the line",
      "You 9.8%",
    ),
  )
  tab = on_report(open_after(right_on_patches(spots)))
  expect scar_tags(tab)[..2].join(", ") == tags and scar_tags(tab)[3] == "Fooled"
  labels = tab.texts(css("#findings-scar .own-label"))
  expect labels.join(", ") == figures and tab.count(css(".marker")) == labels.size
  expect tab.count(css("#findings-scar .pair")) == labels.size
}

fn advice_to_the_crew(tab: BrowserTab) -> List<Text> {
  tab.click(role(:tab, "Crew"))
  tab.texts(css("tbody td.wrap div"))
}

test "someone who is right on patches isn't told to move her lines, though they're tagged" {
  patches = Bins {
    export: [24, 26, 28, 29],
    local: [31, 33, 36, 85, 92, 97],
    juice: [103, 110, 120],
  }

  spots = Bins {
    export: [24, 26, 28, 50, 55, 58],
    local: [62, 65, 70, 170, 185, 195],
    juice: [205, 220, 240],
  }

  tab = on_report(open_after(patches.judged_as(false) + spots.judged_as(true)))
  expect scar_tags(tab) == ["Too lenient", "Too lenient", "Steady", "Fooled"]
  expect tab.texts(css("#findings-scar .own-label")) == ["You 4.2%", "You 14.1%"]
  expect advice(tab) == ["Fooled by scattered scars"]
  expect advice_to_the_crew(tab) == ["Fooled by scattered scars"]
}

test "someone who is lenient in both patterns is advised on both lines, and on spots" {
  patches = Bins {
    export: [24, 26, 28, 40, 44],
    local: [46, 50, 55, 85, 140, 145],
    juice: [155, 160, 170],
  }

  spots = Bins {
    export: [24, 26, 28, 80, 85, 88],
    local: [92, 95, 99, 270, 290],
    juice: [310, 320, 340],
  }

  tab = on_report(open_after(patches.judged_as(false) + spots.judged_as(true)))
  told = advice(tab)
  expect told == [
    "Too lenient on scars, at the export line",
    "Too lenient on scars, at the local line",
    "Fooled by scattered scars",
  ]
  expect advice_to_the_crew(tab) == told
}

// Changes a limit, which must bring no advice or references. Returns what the report then says of
// scars, what each of her last two oranges counts toward, and her score.
fn scars_after(tab: BrowserTab, slider: Str, percent: Int) -> List<Text> {
  set_limit(tab, slider, percent)
  tab.click(role(:tab, "Drill"))
  expect tab.count(css(".references")) == 0
  tab.click(role(:tab, "Report"))
  expect advice(tab).is_empty()
  [scar_tags(tab).join(", ")]
    + tab.texts(css("#findings-scar header p"))
    + tab.texts(css(".log tbody td:nth-child(8)"))[..2]
    + [tab.texts(css(".figures div"))[1]]
}

test "new limits only set aside their own defect's oranges, until they're put back" {
  mixed = Judgement { fruit: Fruit { scar: 40, green: 20 }, chosen: :local, limits: usual_limits }
  tab = open_after(samples.faultless + [mixed])
  as_before: List<Text> = [
    "On the line, On the line, Steady, Not fooled",
    "From 28 oranges with no other defect to speak of",
    "Practice only",
    "Scars",
    "Right, of the last 20 20",
  ]

  expect scars_after(tab, "Green, export", 8) == as_before
  expect scars_after(tab, "Scars, export", 5) == [
    "Too early, Too early, Too early, Too early",
    "From 0 oranges with no other defect to speak of",
    "It leaves out 28 oranges that you graded under other limits for scars.",
    "Practice only",
    "Left out: limits for scars changed",
    "Right, of the last 20 20",
  ]
  expect tab.texts(css("#findings-green header p")).size == 1
  expect scars_after(tab, "Scars, export", 3) == as_before
}
