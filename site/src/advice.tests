import random
import ./rules/assessment { assess }
import ./rules/drift { find_drift }
import ./rules/evidence { Judgement }
import ./rules/grading { Allowance, Limits, usual_limits }
import ./rules/habit_helpers { twenty_with }
import ./rules/pretend { Eye, Habit }
import ./rules/samples { Bins, badly_fooled }

test "the cure for spots depends on which way they fool her" {
  (is_swapped, cure) =
    each((false, "Spots add up to more than they seem."), (true, "Spots cover less than they seem"))
  history = badly_fooled.map(it => Judgement {
    ..it,
    fruit: grading.Fruit { ..it.fruit, is_scattered: it.fruit.is_scattered != is_swapped },
  })

  [advice] = advise(assess(history, usual_limits, :scar)) else panic("she has just one fault")
  expect advice.title == "Fooled by scattered scars" and advice.cure.starts_with(cure)
}

// The supervisor gives one defect new limits, or puts back its usual ones.
data NewLimits { defect: Defect, allowance: Allowance? }

type FewChanges = List<NewLimits> where it.size <= 4

fn NewLimits.applied_to(self, limits: Limits) -> Limits {
  allowance = @allowance else usual_limits.allowance(@defect)
  match @defect {
    :scar => Limits { ..limits, scar: allowance }
    :green => Limits { ..limits, green: allowance }
    :shape => Limits { ..limits, shape: allowance }
  }
}

test "someone who is always right gets no advice or references, however the limits change" (
  changes: FewChanges,
  seed: u32,
) {
  set_time_limit(120s)
  exact = Habit { noise: 0.0 }
  eye = Eye { scar: exact, green: exact, shape: exact }
  var rng = random.new(seed), history = List<Judgement>(), limits = usual_limits
  eye.drill(edit history, 60, limits, edit rng)
  for change in changes {
    limits = change.applied_to(limits)
    for _ in 0..20 {
      expect find_drift(history, limits) is none
      expect advise(assess(history, limits, change.defect)).is_empty()
      eye.drill(edit history, 1, limits, edit rng)
    }

    expect Defect.all.all(defect => advise(assess(history, limits, defect)).is_empty())
  }
}

test "someone who is fooled is told to move just the line that's off in both patterns" {
  // Her export line is at 2% in patches and 1.2% in spots. Her local line is right in patches.
  patches = Bins {
    export: [17, 18, 19],
    local: [21, 22, 24, 35, 40, 90, 95, 98],
    juice: [102, 105, 110],
  }

  spots = Bins { export: [9, 10, 11], local: [13, 14, 15, 52, 55, 58], juice: [62, 65, 70] }
  found = assess(patches.judged_as(false) + spots.judged_as(true), usual_limits, :scar)
  expect found.local.cutoff?.verdict == :strict
  expect advise(found).map(it => it.title)
    == ["Too strict on scars, at the export line", "Fooled by scattered scars"]
}

test "someone who never juices is told so, even if spots fool her at the other line" {
  patches = Bins { export: [24, 26, 29], local: [31, 33, 36, 90, 150, 200, 300] }
  spots = Bins { export: [24, 26, 28, 50, 55, 58], local: [62, 65, 70, 150, 200, 300] }
  found = assess(patches.judged_as(false) + spots.judged_as(true), usual_limits, :scar)
  expect advise(found).map(it => it.title)
    == ["Too lenient on scars, at the local line", "Fooled by scattered scars"]
}

test "someone who is right on patches and fooled by spots is seldom told to move a line" {
  set_time_limit(120s)
  in_spots = each(0.5, 2.0, 10_000.0)
  found = twenty_with(Habit { cutoff: in_spots.sqrt(), spots_look: 1.0 / in_spots }, :scar)
  titles = found.flat_map(it => advise(it)).map(it => it.title)
  expect titles.count(it => it.starts_with("Fooled")) == 20

  // She wavers a little, so at a few of these forty lines her patches really do fall 10% off.
  expect titles.count(it => it.starts_with("Too ")) <= 6
}
