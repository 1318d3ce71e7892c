// All that the supervisor sets. The drill only ever sees the limits.
import json { Json }
import ./grading { Defect, Limit, Limits, Line, usual_limits }

pub const fastest_pace = 3
pub const slowest_pace = 15
pub const lowest_mark = 50
pub const mark_step = 5

// How many seconds a test allows for each orange.
pub type Pace = Int where fastest_pace <= it <= slowest_pace

// The percentage that she has to get right in a test.
pub type PassMark = Int where lowest_mark <= it <= 100 and it % mark_step == 0

pub data Settings { limits: Limits, pace: Pace, pass_mark: PassMark }

pub Settings is Json

pub const usual_settings = Settings { limits: usual_limits, pace: 8, pass_mark: 80 }

// One setting that has changed.
pub type Difference =
  | limit(defect: Defect, line: Line, was: Limit, now: Limit)
  | pace(was: Pace, now: Pace)
  | pass_mark(was: PassMark, now: PassMark)

pub fn differences(was: Settings, now: Settings) -> List<Difference> {
  claim every it: Difference { result.has(it) == it.lies_between(was, now) }

  // No setting is overlooked, even one that's added later.
  claim result.is_empty() == (was == now)

  var found = Defect.all.flat_map(defect => moved_limits(defect, was.limits, now.limits))
  if now.pace != was.pace { found.push(:pace(was.pace, now.pace)) }
  if now.pass_mark != was.pass_mark { found.push(:pass_mark(was.pass_mark, now.pass_mark)) }
  found
}

spec fn Difference.lies_between(self, before: Settings, after: Settings) -> Bool {
  match self {
    :limit(defect, line, was, now) =>
      was == before.limits.at(defect, line) and now == after.limits.at(defect, line) and was != now
    :pace(was, now) => was == before.pace and now == after.pace and was != now
    :pass_mark(was, now) => was == before.pass_mark and now == after.pass_mark and was != now
  }
}

fn moved_limits(defect: Defect, was: Limits, now: Limits) -> List<Difference> {
  var found = List<Difference>()
  for line in Line.all {
    (from, to) = (was.at(defect, line), now.at(defect, line))
    if from != to { found.push(:limit(defect, line, from, to)) }
  }

  found
}
