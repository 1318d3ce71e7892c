// The words that the claims use. They're written from README.md's rules, with their own numbers,
// and are kept apart from the code so that one slip can't change both.
part of assessment

spec fn has_judged_both_sides(
  judged: [Judgement],
  limits: Limits,
  defect: Defect,
  line: Line,
) -> Bool {
  judged.count(it => it.fruit.amount(defect) <= limits.at(defect, line)) >= 3
    and judged.count(it => it.fruit.amount(defect) > limits.at(defect, line)) >= 3
}

spec fn has_crossed(judged: [Judgement], line: Line) -> Bool {
  judged.count(it => line.keeps(it.chosen)) >= 1
    and judged.count(it => not line.keeps(it.chosen)) >= 1
}

// With every orange on one side of her line, a leaning is three misses that are a tenth of the
// limit away from it, or more.
spec fn follows_from_misses(verdict: Leaning, evidence: Evidence, line: Line) -> Bool {
  (defect, limit) = (evidence.defect, evidence.limits.at(evidence.defect, line))
  let_through = evidence.judgements.count(
    it => line.keeps(it.chosen) and 10 * it.fruit.amount(defect) >= 11 * limit
  )
  sent_down = evidence.judgements.count(
    it => not line.keeps(it.chosen) and 10 * it.fruit.amount(defect) <= 9 * limit
  )
  (verdict == :lenient) == (let_through >= 3)
    and (verdict == :strict) == (sent_down >= 3)
    and verdict != :on_the_line
}

spec fn compares_patterns(judged: [Judgement], limits: Limits, defect: Defect, line: Line) -> Bool {
  has_judged_both_sides(judged.filter(it => it.fruit.is_scattered), limits, defect, line)
    and has_judged_both_sides(judged.filter(it => not it.fruit.is_scattered), limits, defect, line)
}

spec fn has_crossed_in_both_patterns(judged: [Judgement], line: Line) -> Bool {
  has_crossed(judged.filter(it => it.fruit.is_scattered), line)
    and has_crossed(judged.filter(it => not it.fruit.is_scattered), line)
}

// Her line, and her lines for spots and for patches, are all over a trace and no more than 75%.
spec fn is_in_reach(fitted: Fit, limits: Limits, defect: Defect, line: Line) -> Bool {
  spots = fitted.cutoff_in_pattern(line, true).round().to_int_clamped()
  patches = fitted.cutoff_in_pattern(line, false).round().to_int_clamped()
  every amount in [fitted.cutoff(line).best, spots, patches] {
    4 * amount > limits.at(defect, :export) and amount <= 750
  }
}

// The difference that spots make has a figure if a line that it's for compares the two patterns,
// has been crossed in both, and is in reach.
spec fn has_figure_for_spots(evidence: Evidence, fitted: Fit, only_at: Line?) -> Bool {
  any line: Line {
    (only_at else line) == line
      and compares_patterns(evidence.judgements, evidence.limits, evidence.defect, line)
      and has_crossed_in_both_patterns(evidence.judgements, line)
      and is_in_reach(fitted, evidence.limits, evidence.defect, line)
  }
}

// Of two oranges with the same pattern, the one with no more of the defect went in a worse bin.
spec fn disagree(judged: [Judgement], defect: Defect) -> Bool {
  any one in judged {
    any other in judged {
      (one.fruit.is_scattered == other.fruit.is_scattered or not defect.can_scatter)
        and one.fruit.amount(defect) <= other.fruit.amount(defect)
        and one.chosen.rank > other.chosen.rank
    }
  }
}

// A leaning is a figure that's at least 10% off, with its whole range on that side. A match is a
// measured figure that's less than 10% off, with its whole range within 25%.
spec fn follows_from_range(
  verdict: Leaning,
  estimate: Estimate,
  target: Int,
  has_figure: Bool,
) -> Bool {
  (low, best, high) = (estimate.low, estimate.best, estimate.high)
  is_close = 9 * target < 10 * best < 11 * target
  is_narrow = 3 * target <= 4 * low and 4 * high <= 5 * target
  (verdict == :strict) == (10 * best <= 9 * target and high < target)
    and (verdict == :lenient) == (10 * best >= 11 * target and low > target)
    and (verdict == :on_the_line) == (is_close and is_narrow and has_figure)
}

spec fn Cutoff.follows_from_range(self, limit: Int) -> Bool {
  follows_from_range(@verdict, @estimate, limit, @placing == :measured)
}

spec fn Scatter.follows_from_range(self) -> Bool {
  follows_from_range(@verdict, @estimate, 100, @has_figure)
}

// She's told if spots fool her at one line, and only cleared if they make less than 10% of a
// difference there.
spec fn allows_for(found: Scatter, at_line: Estimate) -> Bool {
  (not leans(at_line, 100) or found.verdict is :strict | :lenient)
    and (found.verdict != :on_the_line or 90 < at_line.best < 110)
}

spec fn leans(estimate: Estimate, target: Int) -> Bool {
  (10 * estimate.best <= 9 * target and estimate.high < target)
    or (10 * estimate.best >= 11 * target and estimate.low > target)
}
