import ./grading { Allowance, usual_limits }
import ./samples { judged }

test "clean oranges, mixed ones and those with another defect aren't evidence" {
  mixed = Judgement { fruit: Fruit { scar: 150, green: 55 }, chosen: :juice, limits: usual_limits }
  history = judged(:scar, [20, 5, 40], :local) + [mixed] + judged(:green, [70], :local)
  expect Evidence(history, usual_limits, :scar).judgements.map(it => it.fruit.scar) == [20, 40]
  expect Evidence(history, usual_limits, :green).judgements.size == 1
  expect Evidence(history, usual_limits, :shape).judgements.is_empty()
}

test "the oldest evidence is the first to go" {
  history = judged(:scar, [11, 12], :local) + judged(:scar, List.filled(59, 50), :local)
  kept = Evidence(history, usual_limits, :scar).judgements
  expect kept.size == 60 and kept[0].fruit.scar == 12
}

test "each line has its own sides, and an orange at the limit is within it" {
  history = judged(:scar, [10, 30], :export)
    + judged(:scar, [29, 31, 100], :local)
    + judged(:scar, [90], :juice)
  evidence = Evidence(history, usual_limits, :scar)
  expect evidence.sides(:export) == Sides { within: 3, over: 3, kept: 2, sent_down: 4 }
  expect evidence.sides(:local) == Sides { within: 6, over: 0, kept: 5, sent_down: 1 }
  expect evidence.sides(:export).are_both_judged() and not evidence.sides(:local).are_both_judged()
}

test "two choices disagree if the smaller or equal went in a worse bin, in the same pattern" {
  (defect, amount, is_scattered, disagrees) = each(
    (Defect.scar, 41, false, false),
    (Defect.scar, 40, false, true),
    (Defect.scar, 39, true, false),
    (Defect.shape, 39, true, true),
  )
  history =
    judged(defect, [40], :local) + judged(defect, [amount], :juice, is_scattered: is_scattered)
  expect Evidence(history, usual_limits, defect).has_disagreement() == disagrees
}

test "an orange only counts while both of its own defect's limits are as they were" {
  (scar, green, expected) = each(
    (Allowance { export: 30, local: 100 }, Allowance { export: 10, local: 10 }, Use.counts(:scar)),
    (Allowance { export: 40, local: 100 }, usual_limits.green, Use.outdated(:scar)),
    (Allowance { export: 30, local: 110 }, usual_limits.green, Use.outdated(:scar)),
  )

  // Its green was only a trace when she graded it.
  choice = Judgement { fruit: Fruit { scar: 35, green: 15 }, chosen: :local, limits: usual_limits }
  now = Limits { ..usual_limits, scar, green }
  expect choice.use_under(now) == expected
  expect Evidence([choice], now, :scar).judgements.is_empty() == (expected is :outdated(_))
}
