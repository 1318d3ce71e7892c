// Which of a sorter's choices may be used to estimate her cutoffs for a defect.
import json { Json }
import ./grading { Defect, Fruit, Grade, Limits, Line }

// Only this many of her latest oranges count for a defect, so the estimate follows her as she
// learns.
pub const remembered = 60

// She has to judge this many on each side of a limit before anything is said about her line.
pub const needed_per_side = 3

// One choice, which is right or missed for good, by the limits in force when she made it.
pub data Judgement {
  fruit: Fruit,
  chosen: Grade,
  limits: Limits,
  took_ms: u32 = 0,
  led_to_references: Bool = false,  // She was shown reference oranges after this one.
}

pub Judgement is Json

pub fn Judgement.true_grade(self) -> Grade { @limits.grade(@fruit) }

pub fn Judgement.is_right(self) -> Bool { @chosen == @true_grade() }

// What a choice can be used for. One that's outdated was decided by a defect whose limits have
// changed since, and counts again if they're put back.
pub type Use = counts(Defect) | outdated(Defect) | practice

pub fn Judgement.use_under(self, now: Limits) -> Use {
  claim every defect: Defect {
    (result == :counts(defect)) == @counts_for(defect, now)
      and (result == :outdated(defect))
        == (@limits.sole_defect(@fruit) == defect and not @counts_for(defect, now))
  }

  defect = @limits.sole_defect(@fruit) else return :practice
  if @limits.allowance(defect) == now.allowance(defect) {
    :counts(defect)
  } else {
    :outdated(defect)
  }
}

// That defect alone decided the orange then, and both of its limits are now as they were then.
pub spec fn Judgement.counts_for(self, defect: Defect, now: Limits) -> Bool {
  @limits.sole_defect(@fruit) == defect
    and @limits.at(defect, :export) == now.at(defect, :export)
    and @limits.at(defect, :local) == now.at(defect, :local)
}

// The estimator accepts nothing but this type, so no other orange can reach it.
pub type Evidence {
  pub readonly limits: Limits,
  pub readonly defect: Defect,
  pub readonly judgements: List<Judgement>,
}
  claim every judgement in @judgements { judgement.counts_for(@defect, @limits) }
  claim @judgements.size <= remembered

// Picks out the latest oranges that count for this defect, from a history that's oldest first.
pub fn Evidence.new(history: [Judgement], limits: Limits, defect: Defect) -> Evidence {
  spec counted = history.filter(judgement => judgement.counts_for(defect, limits))
  claim result.judgements == counted[max(0, counted.size - remembered)..]
  claim result.limits == limits and result.defect == defect

  usable = history.filter(judgement => judgement.use_under(limits) == :counts(defect))
  Evidence { limits, defect, judgements: usable[max(0, usable.size - remembered)..] }
}

// The least of the defect that an orange can have, and still count.
pub fn Evidence.least_amount(self) -> Int { @limits.largest_trace(@defect) + 1 }

// How some oranges fall about a line, by the supervisor's limit and by the sorter's own choices.
pub data Sides { within: Size, over: Size, kept: Size, sent_down: Size }

pub fn count_sides(judgements: [Judgement], limits: Limits, defect: Defect, line: Line) -> Sides {
  claim result.within == judgements.count(it => it.fruit.amount(defect) <= limits.at(defect, line))
  claim result.over == judgements.count(it => it.fruit.amount(defect) > limits.at(defect, line))
  claim result.kept == judgements.count(it => line.keeps(it.chosen))
  claim result.sent_down == judgements.count(it => not line.keeps(it.chosen))

  limit = limits.at(defect, line)
  Sides {
    within: judgements.count(it => it.fruit.amount(defect) <= limit),
    over: judgements.count(it => it.fruit.amount(defect) > limit),
    kept: judgements.count(it => line.keeps(it.chosen)),
    sent_down: judgements.count(it => not line.keeps(it.chosen)),
  }
}

pub fn Evidence.sides(self, line: Line) -> Sides {
  count_sides(@judgements, @limits, @defect, line)
}

// "Both sides" are those of the limit, whichever bins she chose.
pub fn Sides.are_both_judged(self) -> Bool {
  @within >= needed_per_side and @over >= needed_per_side
}

// Until she has put an orange on each side of her own line, there's no telling where that is.
pub fn Sides.is_crossed(self) -> Bool { @kept > 0 and @sent_down > 0 }

// Whether she put one orange in a worse bin than another of its pattern that had at least as much.
pub fn Evidence.has_disagreement(self) -> Bool {
  @judgements.any(
    one => @judgements.any(
      other => one.chosen.rank > other.chosen.rank
        and one.fruit.amount(@defect) <= other.fruit.amount(@defect)
        and (one.fruit.is_scattered == other.fruit.is_scattered or not @defect.can_scatter)
    )
  )
}

// Whether she has sent down an orange that was within this limit.
pub fn Evidence.has_strict_miss(self, line: Line) -> Bool {
  limit = @limits.at(@defect, line)
  @judgements.any(it => it.fruit.amount(@defect) <= limit and not line.keeps(it.chosen))
}

// Whether she has kept an orange that was over this limit.
pub fn Evidence.has_lenient_miss(self, line: Line) -> Bool {
  limit = @limits.at(@defect, line)
  @judgements.any(it => it.fruit.amount(@defect) > limit and line.keeps(it.chosen))
}

// Whether an orange of this pattern went in a better bin than one of the other that had no more.
pub fn Evidence.has_favored(self, is_scattered: Bool) -> Bool {
  @judgements.any(
    one => one.fruit.is_scattered == is_scattered
      and @judgements.any(
        other => other.fruit.is_scattered != is_scattered
          and one.chosen.rank < other.chosen.rank
          and one.fruit.amount(@defect) >= other.fruit.amount(@defect)
      )
  )
}
