// Ways in which a sorter might take a test.
import time
import ./exam { Exam }
import ./grading { Fruit, Grade, Limits }
import ./paper { paper }
import ./settings { Settings, usual_settings }

// The amounts that these go by are for the usual limits.
pub type Candidate =
  | right
  | strict_on_four   // She puts the four with only scars of 2.6% or 8.5% one bin too low.
  | strict_on_five   // And the patch of 2.3% too.
  | low_on_mixed     // She puts the six with two defects one bin too low.
  | low_on_eighteen  // And the twelve at 85% of a limit too.
  | exports_green_spots
  | all_in_local
  | slow_on_four  // She lets the four with only scars of 2.3% or 2.6% go by.
  | asleep

pub fn Candidate.answer(self, fruit: Fruit, limits: Limits) -> Grade? {
  amounts = [fruit.scar, fruit.green, fruit.shape]
  is_mixed = amounts.count(it => it > 0) == 2
  scars = if is_mixed { 0 } else { fruit.scar }
  is_too_low = match self {
    :right => false
    :strict_on_four => scars is 26 | 85
    :strict_on_five => scars is 26 | 85 or (scars == 23 and not fruit.is_scattered)
    :low_on_mixed => is_mixed
    :low_on_eighteen =>
      is_mixed or scars is 26 | 85 or fruit.green is 51 | 153 or fruit.shape is 85 | 204
    :exports_green_spots => if fruit.green > 0 and fruit.is_scattered {
      return :export
    } else {
      false
    }
    :all_in_local => return :local
    :slow_on_four => if scars is 23 | 26 { return none } else { false }
    :asleep => return none
  }

  Grade.all[limits.grade(fruit).rank + Int(is_too_low)]
}

// She finishes on this day of March 2027.
pub fn Candidate.sit(
  self,
  settings: Settings = usual_settings,
  seed: u32 = 1,
  day: Int = 1,
) -> Exam {
  answers = paper(settings.limits, seed).map(fruit => @answer(fruit, settings.limits))
  Exam { settings, seed, answers, finished_on: time.Date { year: 2027, month: 3, day } }
}
