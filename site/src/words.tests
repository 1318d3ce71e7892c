import ./rules/fit { Estimate }

test percent {
  0   => "0.0%"
  7   => "0.7%"
  240 => "24.0%"
}

fn on_spots(best: Int, verdict: Leaning) -> Text {
  scatter_sentence(Finding { estimate: Estimate { low: best - 9, best, high: best + 9 }, verdict })
}

test "the effect of spots is given as a change from one patch" {
  expect on_spots(148, :lenient).starts_with("You allow about 48% more in spots than in one patch.")
  expect on_spots(70, :strict).starts_with("You allow about 30% less in spots than in one patch.")
}

test "a wobble is given with its range" {
  estimate = Estimate { low: 25, best: 40, high: 70 }
  expect wobble_sentence(Finding { estimate, verdict: Steadiness.inconsistent })
    .contains("about 40% clear of your own line (probably 25% to 70%). Steady is 20% or less.")
}

test "someone who has sent everything down is told why there's no line" {
  sides = Sides { within: 3, over: 3, kept: 0, sent_down: 6 }
  expect still_needed(sides).starts_with("You've sent every one down past this line")
}
