// Which oranges the belt brings to pretend sorters.
import ./grading { usual_limits }
import ./habit_helpers { any_defect, any_limits, drilled }
import ./pretend { Eye, Habit }
import ./samples { eye_with, limits_of }

// How many that count, after the first thirty, are near one of her lines, which are `cutoff` times
// the limits. `reach` is on a logarithmic scale.
fn count_near(evidence: Evidence, cutoff: F64, reach: F64) -> Size {
  own = Line.all.map(line => cutoff * F64(evidence.limits.at(evidence.defect, line)))
  evidence.judgements[30..].count(
    made => own.any(it => (F64(made.fruit.amount(evidence.defect)) / it).ln().abs() < reach)
  )
}

test "the oranges gather round her own lines, and not the supervisor's" {
  history = drilled(Eye { shape: Habit { cutoff: 1.5 } }, each(0..3), count: 200)
  expect count_near(Evidence(history, usual_limits, :shape), 1.5, 0.285) >= 22
}

// Fewer are near them, since more go to keeping both sides of each limit topped up.
test "they still do when she's far off, on any defect and under varied limits" {
  set_time_limit(120s)
  (cutoff, defect, limits) = (each(0.5, 2.0), any_defect(), any_limits())
  history = drilled(eye_with(Habit { cutoff }, defect), 1, limits: limits)
  expect count_near(Evidence(history, limits, defect), cutoff, 0.35) >= 18
}

test "someone who is far off, on one defect or all, keeps getting both sides of every limit" {
  set_time_limit(120s)
  (habit, limits) = (Habit { cutoff: each(0.5, 2.0) }, any_limits())
  on_all = Eye { scar: habit, green: habit, shape: habit }
  eye = if each(false, true) { on_all } else { eye_with(habit, any_defect()) }
  history = drilled(eye, 1, count: 400, limits: limits)
  for count in 100..=400 by 10 {
    for defect in Defect.all {
      evidence = Evidence(history[..count], limits, defect)
      expect Line.all.all(line => evidence.sides(line).are_both_judged())
    }
  }
}

test "most oranges have one defect, some have two, and every defect gets its turn" {
  history = drilled(Eye {}, 1, count: 140)
  expect 10 <= history.count(it => usual_limits.sole_defect(it.fruit) is none) <= 30
  expect Defect.all.all(
    defect => 35 <= Evidence(history, usual_limits, defect).judgements.size <= 45
  )
}

test "an orange can be served for any limits and history, and its marks fit on its peel" (
  history: List<Judgement>,
  limits: Limits,
  seed: u32,
) {
  under_these = history.map(it => Judgement { ..it, limits })
  for fruit in [serve(history, limits, seed), serve(under_these, limits, seed)] {
    expect fruit.scar + fruit.green <= 850
  }
}

test "someone who always picks the same bin can be served under the most extreme limits" {
  limit = each(10, 250)
  chosen = each(grading.Grade.export, grading.Grade.juice)
  limits = limits_of(limit, limit)
  var history = List<Judgement>()
  for seed in 0..80 {
    history.push(Judgement { fruit: serve(history, limits, u32(seed)), chosen, limits })
  }

  expect history.all(it => it.fruit.scar + it.fruit.green <= 850)
}

test "for lines that are out of reach, the belt brings the nearest oranges that count" {
  (cutoff, nearest) = each((0.05, 8), (40.0, 750))
  history = drilled(Eye { scar: Habit { cutoff } }, 1)
  latest = Evidence(history, usual_limits, :scar).judgements[30..]
  expect latest.count(it => it.fruit.scar == nearest) >= 12
}
