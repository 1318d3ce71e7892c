// Notices when her latest choices have slid to one side of a limit, so that it's time for
// references.
import ./evidence { Evidence, Judgement }
import ./grading { Defect, Fruit, Limits, Line, specimen }

// A drift is looked for in this many of a defect's latest oranges.
const recent = 12

// It takes this many more misses one way than the other. Misses both ways are wobble, and not
// drift.
const misses_to_drift = 3

pub type Direction = strict | lenient

// Of the last `out_of` oranges with this defect, she missed `misses` in this direction.
pub data Drift { defect: Defect, line: Line, direction: Direction, misses: Size, out_of: Size }

// Only her latest orange can set off a drift, so the references follow the miss that they explain.
pub fn find_drift(history: [Judgement], limits: Limits) -> Drift? {
  // A drift is a leaning too, so it waits until she has judged both sides.
  claim if result is some(drift) {
    has_both_sides(Evidence(history, limits, drift.defect), drift.line)
  }

  // She's never stopped after a right answer, or twice for the same orange.
  claim if result is some(drift) {
    history.last() is some(last)
      and not last.led_to_references
      and last.chosen != last.limits.grade(last.fruit)
      and last.counts_for(drift.defect, limits)
  }

  // What she's told of a drift is true, and whenever there's one to tell of, she's stopped.
  claim if result is some(drift) { has_drifted(history, limits, drift) }
  claim if result is none {
    every drift: Drift { not has_drifted(history, limits, drift) }
  }

  last = try history.last()
  if last.led_to_references { return none }
  :counts(defect) = last.use_under(limits) else return none
  evidence = Evidence(history, limits, defect)
  drift_at(evidence, :export, last) else drift_at(evidence, :local, last)
}

// A drift is set off by her latest orange, if it counts for that defect and no references have
// followed it.
spec fn has_drifted(history: [Judgement], limits: Limits, drift: Drift) -> Bool {
  history.last() is some(last)
    and not last.led_to_references
    and last.counts_for(drift.defect, limits)
    and bears_out(Evidence(history, limits, drift.defect), last, drift)
}

// That orange was a miss in the drift's direction, and makes three more that way than the other.
spec fn bears_out(evidence: Evidence, last: Judgement, drift: Drift) -> Bool {
  if not is_recent_count(evidence.judgements, drift.out_of) { return false }

  (limits, defect, line) = (evidence.limits, evidence.defect, drift.line)
  latest = evidence.judgements[evidence.judgements.size - drift.out_of..]
  strict = latest.count(it => was_too_strict(it, limits, defect, line))
  lenient = latest.count(it => was_too_lenient(it, limits, defect, line))
  has_both_sides(evidence, line) and match drift.direction {
    :strict => was_too_strict(last, limits, defect, line)
      and drift.misses == strict
      and strict >= lenient + 3
    :lenient => was_too_lenient(last, limits, defect, line)
      and drift.misses == lenient
      and lenient >= strict + 3
  }
}

spec fn has_both_sides(evidence: Evidence, line: Line) -> Bool {
  evidence.sides(line).within >= 3 and evidence.sides(line).over >= 3
}

// Whether counting back this far takes in her last twelve, or else all since the last references.
spec fn is_recent_count(judged: [Judgement], count: Int) -> Bool {
  start = judged.size - count
  0 <= count <= 12
    and start >= 0
    and (count == 12 or start == 0 or judged[start - 1].led_to_references)
    and every at in start..judged.size { not judged[at].led_to_references }
}

spec fn was_too_strict(choice: Judgement, limits: Limits, defect: Defect, line: Line) -> Bool {
  choice.fruit.amount(defect) <= limits.at(defect, line) and not line.keeps(choice.chosen)
}

spec fn was_too_lenient(choice: Judgement, limits: Limits, defect: Defect, line: Line) -> Bool {
  choice.fruit.amount(defect) > limits.at(defect, line) and line.keeps(choice.chosen)
}

pub data References { within: Fruit, at_limit: Fruit, over: Fruit }

// The oranges that put her right: one at the limit, and one a little to each side of it.
pub fn Drift.references(self, limits: Limits, is_scattered: Bool) -> References {
  claim result.at_limit.amount(@defect) == limits.at(@defect, @line)
  claim result.within.amount(@defect) < limits.at(@defect, @line) < result.over.amount(@defect)
  claim @line.keeps(limits.grade(result.within)) and @line.keeps(limits.grade(result.at_limit))
  claim not @line.keeps(limits.grade(result.over))

  limit = limits.at(@defect, @line)
  References {
    within: specimen(@defect, limit * 7 / 10, is_scattered: is_scattered),
    at_limit: specimen(@defect, limit, is_scattered: is_scattered),
    over: specimen(@defect, limit * 14 / 10, is_scattered: is_scattered),
  }
}

fn drift_at(evidence: Evidence, line: Line, last: Judgement) -> Drift? {
  claim if result is some(drift) {
    drift.defect == evidence.defect and drift.line == line and bears_out(evidence, last, drift)
  }

  claim if result is none {
    every drift: Drift { drift.line != line or not bears_out(evidence, last, drift) }
  }

  if not evidence.sides(line).are_both_judged() { return none }
  direction = try miss(evidence, line, last)
  latest = since_references(evidence.judgements)
  misses = latest.count(it => miss(evidence, line, it) == direction)
  opposite = latest.count(it => miss(evidence, line, it) is some(other) and other != direction)
  if misses - opposite < misses_to_drift { return none }
  Drift { defect: evidence.defect, line, direction, misses, out_of: latest.size }
}

// Misses that she has already been shown references for aren't held against her again.
fn since_references(judgements: [Judgement]) -> [Judgement] {
  claim every count: Int { is_recent_count(judgements, count) == (count == result.size) }
  claim result == judgements[judgements.size - result.size..]

  shown_at = judgements.find_last_where(it => it.led_to_references) else -1
  judgements[max(shown_at + 1, judgements.size - recent)..]
}

table direction_of(is_within: Bool, was_kept: Bool) -> Direction? {
  true  | false => :strict
  false | true  => :lenient
  _     | _     => none
}

fn miss(evidence: Evidence, line: Line, judgement: Judgement) -> Direction? {
  is_within = judgement.fruit.amount(evidence.defect) <= evidence.limits.at(evidence.defect, line)
  direction_of(is_within, line.keeps(judgement.chosen))
}
