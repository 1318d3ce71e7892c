// These run the whole drill on pretend sorters, to see whether it finds the habits that they have.
import ../advice { advise }
import ./assessment { Assessment, Leaning, assess }
import ./grading { usual_limits }
import ./pretend { Eye, Habit }
import ./samples { limits_of }

fn drilled(eye: Eye, count: Size, seed: Int) -> List<Judgement> {
  var rng = random.new(seed), history = List<Judgement>()
  eye.drill(edit history, count, usual_limits, edit rng)
  history
}

// What's found about scars in twenty people with the same habit, once their evidence is full.
fn twenty_with(habit: Habit) -> List<Assessment> {
  List.filled_by(20, seed => assess(drilled(Eye { scar: habit }, 220, seed), usual_limits, :scar))
}

test "a strict, steady sorter is found to be strict, and never inconsistent" {
  set_time_limit(120s)
  found = twenty_with(Habit { cutoff: 0.7 })
  expect found.all(
    it => it.export.cutoff?.verdict == :strict and it.local.cutoff?.verdict == :strict
  )
  expect found.all(it => 60 <= (it.local.cutoff?.estimate.best else 0) <= 80)
  expect found.count(it => it.wobble?.verdict == :steady) >= 15
  expect found.all(it => it.wobble?.verdict != :inconsistent)
}

test "an inconsistent sorter is found to be inconsistent, and seldom strict" {
  set_time_limit(120s)
  found = twenty_with(Habit { noise: 0.8 })
  expect found.count(it => it.wobble?.verdict == :inconsistent) >= 15
  expect found.all(it => it.wobble?.verdict != :steady)
  expect found.count(it => it.export.cutoff?.verdict == :strict) <= 3
}

test "a sorter who overlooks scattered spots is found out, and one who doesn't is cleared" {
  set_time_limit(120s)
  expect twenty_with(Habit { spots_look: 0.6 }).all(it => it.scatter?.verdict == :lenient)
  expect twenty_with(Habit {}).count(it => it.scatter?.verdict == :on_the_line) >= 15
}

test "the oranges gather round her own cutoffs, and not the supervisor's" {
  history = drilled(Eye { shape: Habit { cutoff: 1.5 } }, 200, each(0..3))
  shapes = Evidence(history, usual_limits, :shape).judgements.map(it => it.fruit.shape)
  latest = shapes[shapes.size - 30..]

  // Her cutoffs are at 15% and 36%, and the limits are 10% and 24%.
  expect latest.count(shape => 110 <= shape <= 200 or 265 <= shape <= 480) >= 22
}

test "someone who is far off still gets both sides of every limit, all through a long drill" {
  set_time_limit(120s)
  habit = Habit { cutoff: each(0.5, 2.0) }
  history = drilled(Eye { scar: habit, green: habit, shape: habit }, 400, 1)
  for count in 100..=400 by 10 {
    for defect in Defect.all {
      evidence = Evidence(history[..count], usual_limits, defect)
      expect Line.all.all(line => evidence.sides(line).are_both_judged())
    }
  }
}

test "most oranges have one defect, some have two, and every defect gets its turn" {
  history = drilled(Eye {}, 140, 1)
  expect 10 <= history.count(it => usual_limits.sole_defect(it.fruit) is none) <= 30
  expect Defect.all.all(
    defect => 35 <= Evidence(history, usual_limits, defect).judgements.size <= 45
  )
}

test "an orange can be served for any limits and history, and its marks fit on its peel" (
  history: List<Judgement>,
  limits: Limits,
  seed: u32,
) {
  under_these = history.map(it => Judgement { ..it, limits })
  for fruit in [serve(history, limits, seed), serve(under_these, limits, seed)] {
    expect fruit.scar + fruit.green <= 850
  }
}

test "someone who always picks the same bin can be served under the most extreme limits" {
  limit = each(10, 250)
  chosen = each(grading.Grade.export, grading.Grade.juice)
  limits = limits_of(limit, limit)
  var history = List<Judgement>()
  for seed in 0..80 {
    history.push(Judgement { fruit: serve(history, limits, u32(seed)), chosen, limits })
  }

  expect history.all(it => it.fruit.scar + it.fruit.green <= 850)
}

test "however far off she is, the belt goes to her lines, and she's found to be steady" {
  set_time_limit(120s)
  (cutoff, spots_look) = each((0.33, 1.0), (5.0, 1.0), (1.0, 0.15), (2.0, 5.0))
  history = drilled(Eye { scar: Habit { cutoff, spots_look, noise: 0.08 } }, 220, each(0..3))
  found = assess(history, usual_limits, :scar)
  expect found.wobble?.verdict == :steady
  expect F64(found.scatter?.estimate.best else 0).is_near(100.0 / spots_look, 20.0 / spots_look)

  latest = found.evidence.judgements[30..]
  var served = 0
  for line in Line.all {
    own = cutoff * F64(usual_limits.at(:scar, line))
    expect F64(found.at(line).cutoff?.estimate.best else 0).is_near(own, 0.12 * own)
    served += latest.count(it => {
      seen = F64(it.fruit.scar) * spots_look.pow(if it.fruit.is_scattered { 0.5 } else { -0.5 })
      (seen / own).ln().abs() < 0.35
    })
  }

  // The rest keep both sides of each limit topped up.
  expect served >= 18
}

test "someone who wavers is inconsistent, even if she's far off and seldom uses Juice" {
  set_time_limit(120s)
  found = twenty_with(Habit { cutoff: 12.0, noise: 0.8 })
  expect found.count(it => it.wobble?.verdict == :inconsistent) >= 15
  expect found.all(it => it.wobble?.verdict != :steady)
}

test "a line that's right is called strict or lenient no more than one time in ten" {
  set_time_limit(120s)
  var verdicts = List<Leaning>()
  for seed in 0..200 {
    history = drilled(
      Eye { scar: Habit { noise: 0.8 }, green: Habit { noise: 0.3 }, shape: Habit { noise: 0.5 } },
      90,
      seed,
    )
    for defect in Defect.all {
      found = assess(history, usual_limits, defect)
      verdicts += Line.all.filter_map(line => found.at(line).cutoff?.verdict)
    }
  }

  expect verdicts.size >= 1000
  expect 10 * verdicts.count(it => it is :strict | :lenient) <= verdicts.size
}

// What's said of 200 noisy sorters whose lines are right, and whom spots don't fool.
fn verdicts_on_the_innocent(limits: Limits, count: Size) -> (List<Leaning>, List<Leaning>) {
  eye = Eye { scar: Habit { noise: 0.8 }, green: Habit { noise: 0.4 }, shape: Habit { noise: 1.2 } }
  var on_lines = List<Leaning>(), on_spots = List<Leaning>()
  for seed in 0..200 {
    var rng = random.new(seed), history = List<Judgement>()
    eye.drill(edit history, count, limits, edit rng)
    for defect in Defect.all {
      found = assess(history, limits, defect)
      on_lines += Line.all.filter_map(line => found.at(line).cutoff?.verdict)
      if found.scatter is some(scatter) { on_spots.push(scatter.verdict) }
    }
  }

  (on_lines, on_spots)
}

fn percent_blamed(verdicts: [Leaning]) -> F64 {
  100.0 * F64(verdicts.count(it => it is :strict | :lenient)) / F64(verdicts.size)
}

// The first verdicts on a line are the likeliest to be wrong.
test "one time in ten holds for limits that are the same, close together or far apart" {
  set_time_limit(120s)
  limits = each(limits_of(10, 10), limits_of(250, 250), limits_of(50, 60), limits_of(10, 250))
  (on_lines, _) = verdicts_on_the_innocent(limits, 45)
  expect on_lines.size >= 1000 and percent_blamed(on_lines) <= 10.0
}

test "with both limits the same, spots are wrongly blamed no more than one time in ten" {
  set_time_limit(120s)
  (on_lines, on_spots) = verdicts_on_the_innocent(limits_of(50, 50), 90)
  expect on_spots.size >= 350 and percent_blamed(on_spots) <= 10.0
  expect on_lines.size >= 1000 and percent_blamed(on_lines) <= 10.0
}

test "for lines that are out of reach, the belt brings the nearest oranges that count" {
  (cutoff, nearest) = each((0.05, 8), (40.0, 750))
  history = drilled(Eye { scar: Habit { cutoff } }, 220, 1)
  latest = Evidence(history, usual_limits, :scar).judgements[30..]
  expect latest.count(it => it.fruit.scar == nearest) >= 12
}

test "someone who won't export any green at all isn't blamed for it on scars or shape" {
  set_time_limit(120s)
  eye = Eye { green: Habit { cutoff: 0.05 } }
  var found = List<Assessment>()
  for seed in 0..20 {
    history = drilled(eye, 220, seed)
    found += [Defect.scar, Defect.shape].map(defect => assess(history, usual_limits, defect))
  }

  verdicts = found.flat_map(it => Line.all.filter_map(line => it.at(line).cutoff?.verdict))
  expect verdicts.size == 80 and percent_blamed(verdicts) <= 10.0
  expect found.all(it => it.wobble?.verdict != :inconsistent)
}

test "someone who puts every scarred orange in one bin is told so at both lines" {
  set_time_limit(120s)
  (cutoff, verdict) = each((1000.0, Leaning.lenient), (0.001, Leaning.strict))
  found = twenty_with(Habit { cutoff })
  expect found.all(it => Line.all.all(line => it.at(line).cutoff?.verdict == verdict))
  expect found.all(it => it.export.figure() is none and it.local.figure() is none)
  expect found.all(it => it.wobble is none and it.scatter?.verdict == :unclear)
}

test "someone who is right on patches and exports all spotted fruit is found out" {
  set_time_limit(120s)
  found = twenty_with(Habit { cutoff: 100.0, spots_look: 0.0001 })
  expect found.all(it => it.scatter?.verdict == :lenient)
}

test "someone who is right on patches and fooled by spots is seldom told to move a line" {
  set_time_limit(120s)
  in_spots = each(0.5, 2.0, 10_000.0)
  found = twenty_with(Habit { cutoff: in_spots.sqrt(), spots_look: 1.0 / in_spots })
  titles = found.flat_map(it => advise(it)).map(it => it.title)
  expect titles.count(it => it.starts_with("Fooled")) == 20

  // She wavers a little, so at a few of these forty lines her patches really do fall 10% off.
  expect titles.count(it => it.starts_with("Too ")) <= 6
}
