// Pretend sorters take the whole drill with each habit on each defect, under varied limits.
import random
import ./assessment { Assessment, Leaning, assess }
import ./evidence { Evidence, Judgement }
import ./grading { Defect, Limits, Line }
import ./pretend { Habit }
import ./samples { eye_with, varied_limits }

fn drilled(habit: Habit, defect: Defect, limits: Limits, seed: Int) -> List<Judgement> {
  var rng = random.new(seed), history = List<Judgement>()
  eye_with(habit, defect).drill(edit history, 220, limits, edit rng)
  history
}

// What's found about that defect in twenty such people, once their evidence is full.
fn twenty_with(habit: Habit, defect: Defect, limits: Limits) -> List<Assessment> {
  List.filled_by(20, seed => assess(drilled(habit, defect, limits, seed), limits, defect))
}

fn any_limits() -> Limits { varied_limits[each(0..varied_limits.size)] }

fn any_defect() -> Defect { each(Defect.scar, Defect.green, Defect.shape) }

fn count_lines(found: [Assessment], verdict: Leaning) -> Int {
  found.sum(it => Line.all.count(line => it.at(line).cutoff?.verdict == verdict))
}

// Figures are whole numbers, which counts for a lot at a limit of 1%.
fn is_within(share: F64, figure: Int?, truth: F64) -> Bool {
  figure is some(found) and F64(found).is_near(truth, share * truth + 0.5)
}

fn expect_leaning(cutoff: F64, verdict: Leaning) {
  (defect, limits) = (any_defect(), any_limits())
  found = twenty_with(Habit { cutoff }, defect, limits)
  expect count_lines(found, verdict) == 40
  for line in Line.all {
    own = cutoff * F64(limits.at(defect, line))
    figures = found.map(it => it.at(line).figure()?.best)

    // Now and then she has a run of luck one way, and the figure rightly follows her choices.
    expect figures.count(it => is_within(0.1, it, own)) >= 18
    expect figures.all(it => is_within(0.2, it, own))
  }

  expect found.count(it => it.wobble?.verdict == :steady) >= 15
  expect found.all(it => it.wobble?.verdict != :inconsistent)
}

test "a strict sorter is found to be strict by that much, and steady" {
  set_time_limit(120s)
  expect_leaning(0.7, :strict)
}

test "a lenient sorter is found to be lenient by that much, and steady" {
  set_time_limit(120s)
  expect_leaning(1.4, :lenient)
}

test "an inconsistent sorter is found to be inconsistent, and seldom to lean" {
  set_time_limit(120s)
  found = twenty_with(Habit { noise: 0.8 }, any_defect(), any_limits())
  expect found.count(it => it.wobble?.verdict == :inconsistent) >= 15
  expect found.all(it => it.wobble?.verdict != :steady)
  expect count_lines(found, :strict) + count_lines(found, :lenient) <= 6
}

test "a sorter whom spots fool is found out, whichever way it is" {
  set_time_limit(120s)
  (spots_look, verdict) = each((0.6, Leaning.lenient), (1.6, Leaning.strict))
  found = twenty_with(Habit { spots_look }, each(Defect.scar, Defect.green), any_limits())
  expect found.all(it => it.scatter?.verdict == verdict)
  expect found.all(
    it => F64(it.scatter?.estimate.best else 0).is_near(100.0 / spots_look, 20.0 / spots_look)
  )
}

test "a good sorter is told so" {
  set_time_limit(120s)
  defect = any_defect()
  found = twenty_with(Habit {}, defect, any_limits())
  expect count_lines(found, :on_the_line) >= 30
  expect found.count(it => it.wobble?.verdict == :steady) >= 15
  if defect.can_scatter {
    expect found.count(it => it.scatter?.verdict == :on_the_line) >= 15
  }
}

test "the oranges gather round her lines, and keep coming on both sides of each limit" {
  set_time_limit(120s)
  (cutoff, defect, limits) = (each(0.5, 2.0), any_defect(), any_limits())
  history = drilled(Habit { cutoff }, defect, limits, 1)
  own = Line.all.map(line => cutoff * F64(limits.at(defect, line)))
  latest =
    Evidence(history, limits, defect).judgements[30..].map(it => F64(it.fruit.amount(defect)))
  expect latest.count(amount => own.any(it => (amount / it).ln().abs() < 0.35)) >= 18
  for count in 100..=220 by 10 {
    evidence = Evidence(history[..count], limits, defect)
    expect Line.all.all(line => evidence.sides(line).are_both_judged())
  }
}
