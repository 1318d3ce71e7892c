import ./rules/assessment { Leaning, assess }
import ./rules/evidence { Judgement }
import ./rules/grading { Amount, usual_limits }
import ./rules/pretend { example_sorter }
import ./rules/samples { Bins, judged }

test percent {
  0   => "0.0%"
  7   => "0.7%"
  240 => "24.0%"
}

fn on_spots(best: Int, verdict: Leaning) -> Text {
  estimate = Estimate { low: best - 9, best, high: best + 9 }
  scatter_sentence(Scatter { estimate, verdict, has_figure: true })
}

test "the effect of spots is given as a change from one patch" {
  expect on_spots(148, :lenient).starts_with("You allow about 48% more in spots than in one patch.")
  expect on_spots(70, :strict).starts_with("You allow about 30% less in spots than in one patch.")
}

test span {
  30, 92  => "1.5% to 5.8%"
  10, 4   => "0.9% to 1.1%"
  625, 20 => "52.0% to 75.0%"
  626, 20 => "52.1% to over 75.0%"
}

test "a wobble is given in amounts, without its range" {
  found = assess(example_sorter(usual_limits).history, usual_limits, :green)
  expect (found.export.figure()?.best, found.wobble?.estimate)
    == (some(50), some(Estimate { low: 55, best: 92, high: 126 }))
  expect wobble_sentence(found)
    == "Around your export line of 5.0%, your calls waver from about 2.6% to 9.6% of the peel green. "
      + "Steady is 4.1% to 6.0%, or narrower."
}

test "a wobble is given at her local line if only that has a figure, or else at the limit" {
  never_exports = Bins { export: [], local: [20, 24, 28, 90, 95, 98], juice: [102, 105, 110] }
  expect wobble_sentence(assess(never_exports.in_both_patterns(), usual_limits, :scar))
    .starts_with("Around your local line of 10.0%, your calls waver from about ")

  far_out = Bins { export: [20, 24, 28, 300, 500, 700, 750, 750], local: [] }.in_both_patterns()
    + judged(:scar, [300], :local)
  expect wobble_sentence(assess(far_out, usual_limits, :scar))
    .starts_with("If your line were at the limit of 3.0%, your calls would waver from about ")
}

const either_side: List<Amount> = [20, 24, 28, 40, 60, 90, 120, 200, 400]

fn sentence_at(line: Line, history: [Judgement]) -> Text {
  line_sentence(assess(history, usual_limits, :scar).at(line))
}

test "someone who has never crossed a line is told which bins she used" {
  (line, chosen, bins) = each(
    (Line.export, Grade.export, "Export"),
    (Line.export, Grade.juice, "Local or Juice"),
    (Line.local, Grade.export, "Export or Local"),
    (Line.local, Grade.juice, "Juice"),
  )
  expect sentence_at(line, judged(:scar, either_side, chosen))
    .starts_with("You've put every one in {bins}, so")
}

test "someone who is fooled is told of each pattern in which she has never crossed it" {
  right = Bins { export: [20, 24, 28], local: [40, 60, 90], juice: [120, 200, 400] }
  (exported, juiced) = (Bins { export: either_side }, Bins { export: [], juice: either_side })
  (patches, spots, line, told) = each(
    (right, juiced, Line.export, "every spotted orange in Local or Juice"),
    (juiced, right, Line.local, "every orange with one patch in Juice"),
    (exported, right, Line.local, "every orange with one patch in Export or Local"),
    (
      juiced,
      exported,
      Line.export,
      "every spotted orange in Export, and every orange with one patch in Local or Juice",
    ),
  )
  expect sentence_at(line, patches.judged_as(false) + spots.judged_as(true))
    .starts_with("You've put {told}, so there's no telling")
}

fn range_of(low: Int, high: Int) -> Text { likely_range(Estimate { low, best: 100, high }, 8) }

test range_of {
  8, 750 => "and probably between 0.8% and 75.0%"
  8, 751 => "and probably at 0.8% or more"
  7, 750 => "and probably at 75.0% or less"
  7, 751 => "though it could be anywhere"
}

test "an effect of spots that's too far out to measure has no figure" {
  (verdict, word) = each((Leaning.lenient, "more"), (Leaning.strict, "less"))
  estimate = Estimate { low: 1, best: 2, high: 3 }
  expect scatter_sentence(Scatter { estimate, verdict, has_figure: false })
    == "You allow {word} in spots than in one patch, but the difference is too far out to measure."
}

test reason_sentence {
  :limit(:green, :local, 180, 200) => "The local limit for green has gone from 18.0% to 20.0%."
  :pace(8, 7)                      => "The pace has gone from 8 to 7 seconds."
  :pass_mark(80, 85)               => "The pass mark has gone from 80% to 85%, which that test doesn't reach."
}
