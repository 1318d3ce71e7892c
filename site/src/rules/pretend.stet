// A pretend sorter, whose habits are known. Tests check that the drill finds them, and
// the example report is hers.
import random { Rng }
import ./evidence { Judgement }
import ./grading { Defect, Fruit, Grade, Limits }
import ./serving { serve }
import ./sorter { Sorter }

pub data Habit {
  cutoff: F64 = 1.0,      // Her cutoffs, as a multiple of the supervisor's limits.
  noise: F64 = 0.12,      // The standard deviation of what she sees, on a logarithmic scale.
  spots_look: F64 = 1.0,  // How large scattered spots look to her, beside the same area in a patch.
}

pub data Eye { scar: Habit = Habit {}, green: Habit = Habit {}, shape: Habit = Habit {} }

// She misjudges each defect a little, and then grades by the worst, as she was taught.
pub fn Eye.choose(self, fruit: Fruit, limits: Limits, edit rng: Rng) -> Grade {
  var worst = Grade.export
  for (defect, habit) in [(Defect.scar, @scar), (Defect.green, @green), (Defect.shape, @shape)] {
    pattern = habit.spots_look.pow(if fruit.is_scattered { 0.5 } else { -0.5 })
    seen = F64(fruit.amount(defect)) * pattern * (habit.noise * rng.normal()).exp() / habit.cutoff
    if seen > F64(limits.at(defect, :local)) { return :juice }
    if seen > F64(limits.at(defect, :export)) { worst = :local }
  }

  worst
}

// She grades this many more oranges, as the drill serves them.
pub fn Eye.drill(self, edit history: List<Judgement>, count: Size, limits: Limits, edit rng: Rng) {
  for _ in 0..count {
    fruit = serve(history, limits, u32.wrap(rng.next()))
    history.push(Judgement { fruit, chosen: @choose(fruit, limits, edit rng), limits })
  }
}

// She's strict on scars, inconsistent on green and right on shape, and scattered scars fool her.
pub fn example_sorter(limits: Limits) -> Sorter {
  eye = Eye { scar: Habit { cutoff: 0.7, spots_look: 0.7 }, green: Habit { noise: 0.85 } }
  var rng = random.new(5), person = Sorter(0, "Thandi", 0)
  for _ in 0..200 {
    fruit = person.on_belt(limits)
    (chosen, took_ms) = (eye.choose(fruit, limits, edit rng), u32(rng.between(1500, 5000)))
    person.record(Judgement { fruit, chosen, limits, took_ms }, u32.wrap(rng.next()))
  }

  person
}
