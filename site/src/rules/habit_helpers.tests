// Helpers that put pretend sorters through the whole drill.
import random
import ./assessment { Assessment, assess }
import ./evidence { Judgement }
import ./grading { Defect, Limits, usual_limits }
import ./pretend { Eye, Habit }
import ./samples { eye_with, varied_limits }

// Unless it's given a count, she drills until her evidence is about full.
pub fn drilled(
  eye: Eye,
  seed: Int,
  count: Size = 220,
  limits: Limits = usual_limits,
) -> List<Judgement> {
  var rng = random.new(seed), history = List<Judgement>()
  eye.drill(edit history, count, limits, edit rng)
  history
}

// What's found about one defect in twenty people who have this habit on it.
pub fn twenty_with(
  habit: Habit,
  defect: Defect,
  limits: Limits = usual_limits,
) -> List<Assessment> {
  eye = eye_with(habit, defect)
  List.filled_by(20, seed => assess(drilled(eye, seed, limits: limits), limits, defect))
}

// A test that calls one of these is run for each choice.
pub fn any_limits() -> Limits { varied_limits[each(0..varied_limits.size)] }

pub fn any_defect() -> Defect { each(Defect.scar, Defect.green, Defect.shape) }
