import random
import ./rules/assessment { assess }
import ./rules/drift { find_drift }
import ./rules/evidence { Judgement }
import ./rules/grading { Allowance, Limits, usual_limits }
import ./rules/pretend { Eye, Habit }
import ./rules/samples { badly_fooled }

test "the cure for spots depends on which way they fool her" {
  (is_swapped, cure) =
    each((false, "Spots add up to more than they seem."), (true, "Spots cover less than they seem"))
  history = badly_fooled.map(it => Judgement {
    ..it,
    fruit: grading.Fruit { ..it.fruit, is_scattered: it.fruit.is_scattered != is_swapped },
  })

  [advice] = advise(assess(history, usual_limits, :scar)) else panic("she has just one fault")
  expect advice.title == "Fooled by scattered scars" and advice.cure.starts_with(cure)
}

// The supervisor gives one defect new limits, or puts back its usual ones.
data NewLimits { defect: Defect, allowance: Allowance? }

type FewChanges = List<NewLimits> where it.size <= 4

fn NewLimits.applied_to(self, limits: Limits) -> Limits {
  allowance = @allowance else usual_limits.allowance(@defect)
  match @defect {
    :scar => Limits { ..limits, scar: allowance }
    :green => Limits { ..limits, green: allowance }
    :shape => Limits { ..limits, shape: allowance }
  }
}

test "someone who is always right gets no advice or references, however the limits change" (
  changes: FewChanges,
  seed: u32,
) {
  set_time_limit(120s)
  exact = Habit { noise: 0.0 }
  eye = Eye { scar: exact, green: exact, shape: exact }
  var rng = random.new(seed), history = List<Judgement>(), limits = usual_limits
  eye.drill(edit history, 60, limits, edit rng)
  for change in changes {
    limits = change.applied_to(limits)
    for _ in 0..20 {
      expect find_drift(history, limits) is none
      expect advise(assess(history, limits, change.defect)).is_empty()
      eye.drill(edit history, 1, limits, edit rng)
    }

    expect Defect.all.all(defect => advise(assess(history, limits, defect)).is_empty())
  }
}
