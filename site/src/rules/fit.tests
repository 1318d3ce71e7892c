import random
import ./evidence { Judgement }
import ./grading { Fruit, usual_limits }
import ./pretend { Eye, Habit }
import ./samples { judged, sharp_on_scars }

fn fit_scars(history: [Judgement]) -> Fit { fit(Evidence(history, usual_limits, :scar)) }

// Sixty scarred oranges, which run evenly by ratio from 1.3% to 21%.
fn fit_habit(habit: Habit, seed: Int) -> Fit {
  var rng = random.new(seed), history = List<Judgement>()
  for i in 0..60 {
    scar = (13.0 * 1.048.powi(i)).round().to_int_clamped(0, 750)
    fruit = Fruit { scar, is_scattered: i % 2 == 0 }
    history.push(Judgement {
      fruit,
      chosen: Eye { scar: habit }.choose(fruit, usual_limits, edit rng),
      limits: usual_limits,
    })
  }

  fit_scars(history)
}

fn Estimate.holds(self, truth: Int) -> Bool { @low <= truth <= @high }

test "with no evidence, the guess is the limit and the range is wide" {
  guess = fit_scars([])
  expect guess.export.best == 30 and guess.local.best == 100 and guess.scatter.best == 100
  expect guess.local.low < 60 and guess.local.high > 170
}

test "a sharp cutoff is found between the last orange kept and the first sent down" {
  found = fit_scars(sharp_on_scars)
  expect found.export.best == 20 and 130 < found.local.best < 150
  expect found.wobble.high < 15 and found.scatter.best == 100

  // One slip of the finger, far from her line, leaves it where it was.
  expect fit_scars(sharp_on_scars + judged(:scar, [80], :export)).export.best == 20
}

test "noise widens the wobble and leaves the cutoff, while strictness does the opposite" {
  var noisy = List<Fit>(), strict = List<Fit>()
  for seed in 0..20 {
    noisy.push(fit_habit(Habit { noise: 0.6 }, seed))
    strict.push(fit_habit(Habit { cutoff: 0.7 }, seed))
  }

  expect noisy.count(it => it.local.holds(100)) >= 16 and noisy.all(it => it.wobble.best > 25)
  expect strict.count(it => it.local.holds(70)) >= 16 and strict.all(it => it.wobble.best < 25)
}

test "she allows more of spots that look small to her, and less of those that look large" {
  seed = each(0..5)
  expect fit_habit(Habit { spots_look: 0.6 }, seed).scatter.low > 100
  expect fit_habit(Habit { spots_look: 1.6 }, seed).scatter.high < 100
}

test "every estimate is positive and in order, whatever she chose" (history: List<Judgement>) {
  found = fit_scars(history.map(it => Judgement {
    ..it,
    fruit: Fruit { scar: it.fruit.scar },
    limits: usual_limits,
  }))

  for estimate in [found.export, found.local, found.wobble, found.scatter] {
    expect 0 < estimate.low <= estimate.best <= estimate.high
  }
}

test "a full record of impossible choices doesn't drown the weights in rounding" {
  found = fit_scars(judged(:scar, List.filled(60, 8), :juice))
  expect found.export.best < 30 and found.local.best <= 100
}
