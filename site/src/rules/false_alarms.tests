// How often pretend sorters are blamed for a habit that they don't have.
import ./assessment { Assessment, Leaning, assess }
import ./grading { Defect, Limits, Line, usual_limits }
import ./habit_helpers { drilled }
import ./pretend { Eye, Habit }
import ./samples { limits_of }

// Her lines are right, and spots don't fool her.
fn noisy(scar: F64, green: F64, shape: F64) -> Eye {
  Eye { scar: Habit { noise: scar }, green: Habit { noise: green }, shape: Habit { noise: shape } }
}

// What's found about each defect in 200 such sorters, after this many oranges.
fn found_in_200(eye: Eye, limits: Limits, count: Size) -> List<Assessment> {
  List
    .filled_by(200, seed => drilled(eye, seed, count: count, limits: limits))
    .flat_map(history => Defect.all.map(defect => assess(history, limits, defect)))
}

fn on_lines(found: [Assessment]) -> List<Leaning> {
  found.flat_map(it => Line.all.filter_map(line => it.at(line).cutoff?.verdict))
}

fn percent_blamed(verdicts: [Leaning]) -> F64 {
  100.0 * F64(verdicts.count(it => it is :strict | :lenient)) / F64(verdicts.size)
}

test "a line that's right is called strict or lenient no more than one time in ten" {
  set_time_limit(120s)
  verdicts = on_lines(found_in_200(noisy(0.8, 0.3, 0.5), usual_limits, 90))
  expect verdicts.size >= 1000 and percent_blamed(verdicts) <= 10.0
}

// The first verdicts on a line are the likeliest to be wrong.
test "one time in ten holds for limits that are the same, close together or far apart" {
  set_time_limit(120s)
  limits = each(limits_of(10, 10), limits_of(250, 250), limits_of(50, 60), limits_of(10, 250))
  verdicts = on_lines(found_in_200(noisy(0.8, 0.4, 1.2), limits, 45))
  expect verdicts.size >= 1000 and percent_blamed(verdicts) <= 10.0
}

test "with both limits the same, spots are wrongly blamed no more than one time in ten" {
  set_time_limit(120s)
  found = found_in_200(noisy(0.8, 0.4, 1.2), limits_of(50, 50), 90)
  on_spots = found.filter_map(it => it.scatter?.verdict)
  expect on_spots.size >= 350 and percent_blamed(on_spots) <= 10.0
  expect on_lines(found).size >= 1000 and percent_blamed(on_lines(found)) <= 10.0
}

test "someone who won't export any green at all isn't blamed for it on scars or shape" {
  set_time_limit(120s)
  eye = Eye { green: Habit { cutoff: 0.05 } }
  var found = List<Assessment>()
  for seed in 0..20 {
    history = drilled(eye, seed)
    found += [Defect.scar, Defect.shape].map(defect => assess(history, usual_limits, defect))
  }

  verdicts = on_lines(found)
  expect verdicts.size == 80 and percent_blamed(verdicts) <= 10.0
  expect found.all(it => it.wobble?.verdict != :inconsistent)
}
