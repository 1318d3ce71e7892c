// Pretend sorters take the whole drill, to see whether it finds the habits that they have.
import ./assessment { Assessment, Leaning, assess }
import ./grading { Defect, Line, usual_limits }
import ./habit_helpers { any_defect, any_limits, drilled, twenty_with }
import ./pretend { Eye, Habit }

fn count_lines(found: [Assessment], verdict: Leaning) -> Int {
  found.sum(it => Line.all.count(line => it.at(line).cutoff?.verdict == verdict))
}

// Figures are whole numbers, which counts for a lot at a limit of 1%.
fn is_within(share: F64, figure: Int?, truth: F64) -> Bool {
  figure is some(found) and F64(found).is_near(truth, share * truth + 0.5)
}

fn expect_leaning(cutoff: F64, verdict: Leaning) -> List<Assessment> {
  (defect, limits) = (any_defect(), any_limits())
  found = twenty_with(Habit { cutoff }, defect, limits: limits)
  expect count_lines(found, verdict) == 40
  for line in Line.all {
    own = cutoff * F64(limits.at(defect, line))
    figures = found.map(it => it.at(line).figure()?.best)

    // Now and then she has a run of luck one way, and the figure rightly follows her choices.
    expect figures.count(it => is_within(0.1, it, own)) >= 18
    expect figures.all(it => is_within(0.2, it, own))
  }

  expect found.count(it => it.wobble?.verdict == :steady) >= 15
  expect found.all(it => it.wobble?.verdict != :inconsistent)
  found
}

test "a strict sorter is found to be strict by that much, and steady" {
  set_time_limit(120s)
  for found in expect_leaning(0.7, :strict) {
    (own, limit) = (found.local.figure()?.best else 0, found.local.limit)
    expect 60 * limit <= 100 * own <= 80 * limit
  }
}

test "a lenient sorter is found to be lenient by that much, and steady" {
  set_time_limit(120s)
  _ = expect_leaning(1.4, :lenient)
}

test "an inconsistent sorter is found to be inconsistent, and seldom to lean" {
  set_time_limit(120s)
  found = twenty_with(Habit { noise: 0.8 }, any_defect(), limits: any_limits())
  expect found.count(it => it.wobble?.verdict == :inconsistent) >= 15
  expect found.all(it => it.wobble?.verdict != :steady)
  expect count_lines(found, :strict) + count_lines(found, :lenient) <= 6
  expect found.count(it => it.export.cutoff?.verdict == :strict) <= 3
}

test "a sorter whom spots fool is found out, whichever way it is" {
  set_time_limit(120s)
  (spots_look, verdict) = each((0.6, Leaning.lenient), (1.6, Leaning.strict))
  found = twenty_with(Habit { spots_look }, each(Defect.scar, Defect.green), limits: any_limits())
  expect found.all(it => it.scatter?.verdict == verdict)
  expect found.all(
    it => F64(it.scatter?.estimate.best else 0).is_near(100.0 / spots_look, 20.0 / spots_look)
  )
}

test "a good sorter is told so" {
  set_time_limit(120s)
  defect = any_defect()
  found = twenty_with(Habit {}, defect, limits: any_limits())
  expect count_lines(found, :on_the_line) >= 30
  expect found.count(it => it.wobble?.verdict == :steady) >= 15
  if defect.can_scatter {
    expect found.count(it => it.scatter?.verdict == :on_the_line) >= 15
  }
}

test "however far off she is, the belt goes to her lines, and she's found to be steady" {
  set_time_limit(120s)
  (cutoff, spots_look) = each((0.33, 1.0), (5.0, 1.0), (1.0, 0.15), (2.0, 5.0))
  history = drilled(Eye { scar: Habit { cutoff, spots_look, noise: 0.08 } }, each(0..3))
  found = assess(history, usual_limits, :scar)
  expect found.wobble?.verdict == :steady
  expect F64(found.scatter?.estimate.best else 0).is_near(100.0 / spots_look, 20.0 / spots_look)

  latest = found.evidence.judgements[30..]
  var served = 0
  for line in Line.all {
    own = cutoff * F64(usual_limits.at(:scar, line))
    expect F64(found.at(line).cutoff?.estimate.best else 0).is_near(own, 0.12 * own)
    served += latest.count(it => {
      seen = F64(it.fruit.scar) * spots_look.pow(if it.fruit.is_scattered { 0.5 } else { -0.5 })
      (seen / own).ln().abs() < 0.35
    })
  }

  // The rest keep both sides of each limit topped up.
  expect served >= 18
}

test "someone who wavers is inconsistent, even if she's far off and seldom uses Juice" {
  set_time_limit(120s)
  found = twenty_with(Habit { cutoff: 12.0, noise: 0.8 }, :scar)
  expect found.count(it => it.wobble?.verdict == :inconsistent) >= 15
  expect found.all(it => it.wobble?.verdict != :steady)
}

test "someone who puts every scarred orange in one bin is told so at both lines" {
  set_time_limit(120s)
  (cutoff, verdict) = each((1000.0, Leaning.lenient), (0.001, Leaning.strict))
  found = twenty_with(Habit { cutoff }, :scar)
  expect found.all(it => Line.all.all(line => it.at(line).cutoff?.verdict == verdict))
  expect found.all(it => it.export.figure() is none and it.local.figure() is none)
  expect found.all(it => it.wobble is none and it.scatter?.verdict == :unclear)
}

test "someone who is right on patches and exports all spotted fruit is found out" {
  set_time_limit(120s)
  found = twenty_with(Habit { cutoff: 100.0, spots_look: 0.0001 }, :scar)
  expect found.all(it => it.scatter?.verdict == :lenient)
}
