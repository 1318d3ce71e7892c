import random
import ./grading { Fruit, usual_limits }
import ./habit_helpers { any_defect, any_limits }
import ./pretend { Eye, Habit }
import ./samples { eye_with, judged }

// Both sides of both of the lines for scars, all graded rightly.
const grounding = judged(:scar, [12, 15, 18], :export)
  + judged(:scar, [50, 60, 70], :local)
  + judged(:scar, [130, 140, 150], :juice)

fn drift_after(choices: [Judgement]) -> Drift? { find_drift(grounding + choices, usual_limits) }

test "the third miss in one direction is a drift" {
  expect drift_after(judged(:scar, [25, 28], :local)) is none
  expect drift_after(judged(:scar, [25, 28, 30], :local))
    == Drift { defect: :scar, line: :export, direction: :strict, misses: 3, out_of: 12 }
  expect drift_after(judged(:scar, [101, 110, 120, 125], :local))
    == Drift { defect: :scar, line: :local, direction: :lenient, misses: 4, out_of: 12 }
}

test "misses that go both ways, or are far apart, aren't a drift" {
  expect drift_after(judged(:scar, [33], :export) + judged(:scar, [25, 28, 30], :local)) is none

  right = judged(:scar, List.filled(10, 60), :local)
  expect drift_after(judged(:scar, [25], :local) + right + judged(:scar, [28, 30], :local)) is none
}

test "there's no drift until she has judged both sides" {
  expect find_drift(
    judged(:scar, [10], :export) + judged(:scar, [20, 22, 24, 26], :local),
    usual_limits,
  ) is none
}

test "misses on oranges with two defects aren't a drift" {
  expect drift_after(List.filled(5, Judgement {
    fruit: Fruit { scar: 25, green: 50 },
    chosen: :local,
    limits: usual_limits,
  })) is none
}

test "after references, she starts afresh" {
  var shown = judged(:scar, [25, 28, 30], :local)
  shown[2].led_to_references = true
  expect drift_after(shown) is none
  expect drift_after(shown + judged(:scar, [25, 28], :local)) is none
  expect drift_after(shown + judged(:scar, [25, 28, 29], :local))?.out_of == 3
}

// Drills her, shows her references whenever they're due, and returns what they were for.
fn drifts_in(
  eye: Eye,
  edit history: List<Judgement>,
  count: Size,
  edit rng: random.Rng,
  limits: Limits = usual_limits,
) -> List<Drift> {
  var drifts = List<Drift>()
  for _ in 0..count {
    eye.drill(edit history, 1, limits, edit rng)
    if find_drift(history, limits) is some(drift) {
      drifts.push(drift)
      history[history.size - 1].led_to_references = true
    }
  }

  drifts
}

test "a good sorter is seldom stopped, and is caught when she turns strict on green" {
  set_time_limit(120s)
  var rng = random.new(each(0..10)), history = List<Judgement>()
  expect drifts_in(Eye {}, edit history, 100, edit rng).size <= 1

  later = drifts_in(Eye { green: Habit { cutoff: 0.65 } }, edit history, 70, edit rng)
  expect later.any(drift => drift.defect == :green and drift.direction == :strict)
}

test "a turn either way is caught, on any defect and under varied limits" {
  set_time_limit(120s)
  (limits, defect) = (any_limits(), any_defect())
  (cutoff, direction) = each((0.65, Direction.strict), (1.5, Direction.lenient))
  var rng = random.new(each(0..3)), history = List<Judgement>()
  _ = drifts_in(Eye {}, edit history, 100, edit rng, limits: limits)

  later = drifts_in(eye_with(Habit { cutoff }, defect), edit history, 70, edit rng, limits: limits)
  expect later.any(drift => drift.defect == defect and drift.direction == direction)
  expect not later.any(drift => drift.defect == defect and drift.direction != direction)
}

test "a drift only rests on oranges that were graded under its defect's present limits" {
  drifting = grounding + judged(:scar, [25, 28, 30], :local)
  wider = grading.Allowance { export: 50, local: 200 }
  expect find_drift(drifting, Limits { ..usual_limits, green: wider })?.misses == 3

  // Her next miss is her first under the new limits.
  now = Limits { ..usual_limits, scar: wider }
  expect find_drift(drifting, now) is none
  expect find_drift(drifting + judged(:scar, [40], :local, limits: now), now) is none
}
