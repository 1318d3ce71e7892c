test percent {
  0   => "0.0%"
  7   => "0.7%"
  240 => "24.0%"
}

fn on_spots(best: Int, verdict: Leaning) -> Text {
  scatter_sentence(Finding { estimate: Estimate { low: best - 9, best, high: best + 9 }, verdict })
}

test "the effect of spots is given as a change from one patch" {
  expect on_spots(148, :lenient).starts_with("You allow about 48% more in spots than in one patch.")
  expect on_spots(70, :strict).starts_with("You allow about 30% less in spots than in one patch.")
}

test "a wobble is given with its range" {
  estimate = Estimate { low: 25, best: 40, high: 70 }
  expect wobble_sentence(Finding { estimate, verdict: Steadiness.inconsistent })
    .contains("about 40% clear of your own line (probably 25% to 70%). Steady is 20% or less.")
}

test "someone who has sent everything down is told why there's no line" {
  sides = Sides { within: 3, over: 3, kept: 0, sent_down: 6 }
  expect never_crossed(sides).starts_with("You've sent every one down past this line")
}

fn range_of(low: Int, high: Int) -> Text { likely_range(Estimate { low, best: 100, high }, 8) }

test range_of {
  8, 750 => "and probably between 0.8% and 75.0%"
  8, 751 => "and probably at 0.8% or more"
  7, 750 => "and probably at 75.0% or less"
  7, 751 => "though it could be anywhere"
}

test "an effect of spots that's too far out to measure has no figure" {
  (verdict, word) = each((Leaning.lenient, "more"), (Leaning.strict, "less"))
  estimate = Estimate { low: 1, best: 2, high: 3 }
  expect scatter_sentence(Finding { estimate, verdict, is_too_far: true })
    == "You allow {word} in spots than in one patch, but the difference is too far out to measure."
}
