// What's proved of `assess`, for any history and limits, in the order of README.md's rules.
part of assessment

// Rule 2: an orange that this defect didn't decide alone, or did under other limits, changes
// nothing that's said about the defect, wherever it comes in her history and whichever bin she put
// it in.
pub proof fn ignores_other_fruit(
  before: [Judgement],
  other: Judgement,
  after: [Judgement],
  limits: Limits,
  defect: Defect,
) {
  require not other.counts_for(defect, limits)
  require before.size + after.size < Size.max_items()
  claim if assess(before + [other] + after, limits, defect) returns with_it {
    if assess(before + after, limits, defect) returns without_it { identical(with_it, without_it) }
  }

  prove identical(
    Evidence(before + [other] + after, limits, defect),
    Evidence(before + after, limits, defect),
  )
}

// Rule 3: each finding waits until she has judged both sides, and always comes from then on.
pub proof fn waits_for_both_sides(history: [Judgement], limits: Limits, defect: Defect) {
  require assess(history, limits, defect) returns _

  spec found = assess(history, limits, defect)
  spec judged = found.evidence.judgements
  claim every line: Line {
    (found.at(line).cutoff is not none) == has_judged_both_sides(judged, limits, defect, line)
  }

  // Spots wait for both sides of a line in each pattern.
  claim (found.scatter is not none)
    == (defect.can_scatter and any line: Line { compares_patterns(judged, limits, defect, line) })

  // Steadiness also waits until she has kept one and sent one down at that line.
  claim (found.wobble is not none) == any line: Line {
    has_judged_both_sides(judged, limits, defect, line) and has_crossed(judged, line)
  }
}

// Rule 4, for her lines: each verdict is given exactly when it's called for.
pub proof fn judges_each_line(history: [Judgement], limits: Limits, defect: Defect, line: Line) {
  require assess(history, limits, defect) returns _

  spec found = assess(history, limits, defect)
  spec judged = found.evidence.judgements
  spec fitted = fit(found.evidence)
  spec report = found.at(line)

  // Each line is reported with its own limit and its own estimates.
  claim report.line == line
    and report.limit == limits.at(defect, line)
    and report.sides == found.evidence.sides(line)
    and if report.cutoff is some(cutoff) { cutoff.estimate == fitted.cutoff(line) }
  claim identical(report.in_spots, fitted.own_line(found.evidence, line, true))
    and identical(report.in_patches, fitted.own_line(found.evidence, line, false))

  // Where she has crossed it she's judged by her range, and where she hasn't, by her misses.
  claim if report.cutoff is some(cutoff) and has_crossed(judged, line) {
    cutoff.follows_from_range(limits.at(defect, line))
  }

  claim if report.cutoff is some(cutoff) and not has_crossed(judged, line) {
    follows_from_misses(cutoff.verdict, found.evidence, line)
  }
}

// Rule 4, for spots.
pub proof fn judges_spots(history: [Judgement], limits: Limits, defect: Defect) {
  require assess(history, limits, defect) returns _

  spec found = assess(history, limits, defect)
  spec judged = found.evidence.judgements
  spec fitted = fit(found.evidence)
  claim found.is_fooled() == (found.scatter?.verdict is some(:strict | :lenient))
  claim if found.scatter is some(scatter) { scatter.follows_from_range() }

  // The estimate is for her two lines together, or else for one that compares the patterns.
  claim if found.scatter is some(scatter) {
    if scatter.only_at is some(line) {
      scatter.estimate == fitted.scatter_at(line)
        and compares_patterns(judged, limits, defect, line)
    } else {
      scatter.estimate == fitted.scatter
    }
  }

  // A line is only singled out if it's 10% off or more, and the two together show no leaning.
  claim if found.scatter is some(scatter) and scatter.only_at is not none {
    not (90 < scatter.estimate.best < 110) and not leans(fitted.scatter, 100)
  }

  // What spots do at one line is never hidden by the other.
  claim every line: Line {
    if found.scatter is some(scatter) and compares_patterns(judged, limits, defect, line) {
      allows_for(scatter, fitted.scatter_at(line))
    }
  }
}

// Rules 4 and 5, for steadiness.
pub proof fn judges_steadiness(history: [Judgement], limits: Limits, defect: Defect) {
  require assess(history, limits, defect) returns _

  spec found = assess(history, limits, defect)
  spec judged = found.evidence.judgements
  spec weighed = fit(found.evidence).wobble
  claim if found.wobble is some(wobble) {
    (wobble.verdict == :inconsistent) == (wobble.estimate.low > 20)
      and (wobble.verdict == :steady) == (wobble.estimate.high <= 20)
  }

  // The wobble's figure and the low end of its range are only ever moved down to steady, and only
  // if no two of her choices disagree.
  claim if found.wobble is some(wobble) {
    wobble.estimate
      == if disagree(judged, defect) {
        weighed
      } else {
        Estimate { low: min(weighed.low, 20), best: min(weighed.best, 20), high: weighed.high }
      }
  }

  // Whatever the estimate says, she's only inconsistent if two of her own choices disagree.
  claim if found.wobble?.verdict == :inconsistent { disagree(judged, defect) }

  // The same goes for being given a figure that's over steady, which is what the map shows.
  claim if found.wobble is some(wobble) and wobble.estimate.best > 20 { disagree(judged, defect) }

  prove disagree(judged, defect) == found.evidence.has_disagreement()
}

// Rule 6: a line has a figure exactly when it can be measured, and otherwise says why it has none.
pub proof fn gives_a_figure_or_says_why(
  history: [Judgement],
  limits: Limits,
  defect: Defect,
  line: Line,
) {
  require assess(history, limits, defect) returns _

  spec found = assess(history, limits, defect)
  spec judged = found.evidence.judgements
  spec fitted = fit(found.evidence)
  spec report = found.at(line)
  spec is_fooled = found.scatter?.verdict is some(:strict | :lenient)
  claim if report.cutoff is some(cutoff) {
    (spots, patches) = sides_by_pattern(found.evidence, line)
    cutoff.placing
      == if not has_crossed(judged, line) {
        Placing.never_crossed
      } else if is_fooled and not has_crossed_in_both_patterns(judged, line) {
        :never_crossed_in_a_pattern(spots, patches)
      } else if is_in_reach(fitted, limits, defect, line) {
        :measured
      } else {
        :out_of_reach
      }
  }

  // A figure is only given for a line that she has crossed, where an orange can be drawn and
  // counted.
  claim if report.figure() is some(figure) {
    has_crossed(judged, line)
      and 4 * figure.best > limits.at(defect, :export)
      and figure.best <= 750
  }

  // If spots fool her, that also takes an orange kept and one sent down in each pattern.
  claim if is_fooled and report.figure() is not none { has_crossed_in_both_patterns(judged, line) }
}

// Rule 6, for the difference that spots make.
pub proof fn measures_spots(history: [Judgement], limits: Limits, defect: Defect) {
  require assess(history, limits, defect) returns _

  spec found = assess(history, limits, defect)
  claim if found.scatter is some(scatter) {
    scatter.has_figure == has_figure_for_spots(found.evidence, fit(found.evidence), scatter.only_at)
  }
}

// Rule 8: she's only told that good fruit is being sent down, or bad fruit let through, if some
// was.
pub proof fn blames_real_misses(history: [Judgement], limits: Limits, defect: Defect, line: Line) {
  spec found = assess(history, limits, defect)
  spec judged = found.evidence.judgements
  claim if found.at(line).cutoff?.verdict == :strict {
    any it in judged {
      line.keeps(it.limits.grade(it.fruit)) and not line.keeps(it.chosen)
    }
  }

  claim if found.at(line).cutoff?.verdict == :lenient {
    any it in judged {
      not line.keeps(it.limits.grade(it.fruit)) and line.keeps(it.chosen)
    }
  }

  if assess(history, limits, defect) returns _ { judges_each_line(history, limits, defect, line) }
  spec evidence = found.evidence
  prove evidence.limits == limits and evidence.defect == defect
  if found.at(line).cutoff is some(cutoff) and not has_crossed(judged, line) {
    plain_misses_are_real(cutoff.verdict, evidence, line)
  }

  prove if has_crossed(judged, line) and found.at(line).cutoff is some(cutoff) {
    cutoff.estimate == fit(evidence).cutoff(line)
      and cutoff.follows_from_range(limits.at(defect, line))
  }

  prove if found.at(line).cutoff?.verdict == :strict { evidence.has_strict_miss(line) }

  prove if found.at(line).cutoff?.verdict == :lenient { evidence.has_lenient_miss(line) }

  prove every it in judged {
    line.keeps(it.limits.grade(it.fruit)) == (it.fruit.amount(defect) <= limits.at(defect, line))
  }
}

proof fn plain_misses_are_real(verdict: Leaning, evidence: Evidence, line: Line) {
  require follows_from_misses(verdict, evidence, line)
  claim if verdict == :strict { evidence.has_strict_miss(line) }
  claim if verdict == :lenient { evidence.has_lenient_miss(line) }
}

// Rule 8: someone who has graded every orange that counts rightly is never told of any fault.
pub proof fn spares_the_faultless(history: [Judgement], limits: Limits, defect: Defect) {
  spec found = assess(history, limits, defect)

  require found.evidence.judgements.all(it => it.chosen == it.limits.grade(it.fruit))

  claim found.wobble?.verdict != :inconsistent
  claim found.scatter?.verdict != :strict and found.scatter?.verdict != :lenient
  claim every line: Line {
    found.at(line).cutoff?.verdict != :strict and found.at(line).cutoff?.verdict != :lenient
  }

  if assess(history, limits, defect) returns _ {
    judges_spots(history, limits, defect)
    judges_steadiness(history, limits, defect)
  }

  blames_real_misses(history, limits, defect, :export)
  blames_real_misses(history, limits, defect, :local)
  prove every one in found.evidence.judgements {
    every other in found.evidence.judgements {
      one.fruit.amount(defect) > other.fruit.amount(defect) or one.chosen.rank <= other.chosen.rank
    }
  }
}
