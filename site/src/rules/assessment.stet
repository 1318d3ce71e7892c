// What the page may say about a sorter, and when it has to hold its tongue.
import ./evidence { Evidence, Judgement, Sides, count_sides }
import ./fit { Estimate, Fit, fit }
import ./grading { Defect, Limits, Line, max_amount }

// A cutoff that's off by less than this percentage of the limit isn't worth correcting.
pub const tolerance = 10

// She's only said to be on the line once her whole range is within this percentage of it.
const widest_match = 25

// At a line that she has never crossed, it takes this many plain misses to show a leaning.
const misses_to_lean = 3

// A wobble of more than this percentage is inconsistent.
pub const widest_steady_wobble = 20

pub type Leaning = strict | lenient | on_the_line | unclear
pub type Steadiness = steady | inconsistent | unclear

// How far her choices show where a line is. Only a line that's measured has a figure.
pub type Placing =
  | measured
  | out_of_reach   // She has crossed it, but it's estimated to be past the oranges that can count.
  | never_crossed  // She has kept every orange there, or sent every one down.
  // Spots fool her, and she has done that with every orange of one pattern, or of each.
  | never_crossed_in_a_pattern(spots: Sides, patches: Sides)

// Unless it's measured, the verdict shows which way she leans, but the estimate doesn't show by how
// much.
pub data Cutoff { estimate: Estimate, verdict: Leaning, placing: Placing }

pub data Wobble { estimate: Estimate, verdict: Steadiness }

// What she allows in spots, as a percentage of what she allows in one patch.
pub data Scatter {
  estimate: Estimate,
  verdict: Leaning,
  has_figure: Bool,
  only_at: Line? = none,  // It's for both lines together, unless it names one.
}

pub data LineReport {
  line: Line,
  limit: Int,
  least: Int,  // A line can be measured from this amount up to `max_amount`.
  sides: Sides,
  cutoff: Cutoff?,
  in_spots: F64,  // Her estimated line for each pattern. Her cutoff is half way between the two.
  in_patches: F64,
}

// Where she draws the line, if there's a figure to show for that.
pub fn LineReport.figure(self) -> Estimate? {
  claim (result is not none) == (@cutoff?.placing == :measured)
  claim result is none or result == @cutoff?.estimate

  found = try @cutoff
  if found.placing == :measured { found.estimate } else { none }
}

// A finding is none until she has judged enough to have one. The views draw only from this.
pub type Assessment {
  pub readonly evidence: Evidence,
  pub readonly export: LineReport,
  pub readonly local: LineReport,
  pub readonly wobble: Wobble?,
  pub readonly scatter: Scatter?,
}

pub fn Assessment.at(self, line: Line) -> LineReport {
  match line {
    :export => @export
    :local => @local
  }
}

pub fn Assessment.lines_found(self) -> Size { Line.all.count(line => @at(line).cutoff is not none) }

pub fn Assessment.is_fooled(self) -> Bool { shows_fooling(@scatter) }

fn shows_fooling(scatter: Scatter?) -> Bool { scatter?.verdict is some(:strict | :lenient) }

pub fn assess(history: [Judgement], limits: Limits, defect: Defect) -> Assessment {
  spec judged = result.evidence.judgements
  spec fitted = fit(result.evidence)
  spec is_fooled = result.scatter?.verdict is some(:strict | :lenient)
  claim result.evidence == Evidence(history, limits, defect)

  // The history is only ever seen through that evidence.
  claim identical(result, assess_evidence(Evidence(history, limits, defect)))

  // No leaning is reported until she has judged both sides, and one always is from then on.
  claim every line: Line {
    (result.at(line).cutoff is not none) == has_judged_both_sides(judged, limits, defect, line)
  }

  // Someone who has never crossed a line is judged there by her misses, and given no figure.
  claim every line: Line {
    if result.at(line).cutoff is some(found) and not has_crossed(judged, line) {
      follows_from_misses(found.verdict, result.evidence, line)
        and found.placing == :never_crossed
        and result.at(line).figure() is none
    }
  }

  // Steadiness waits until she has kept one and sent one down, at a line with both sides judged.
  claim (result.wobble is not none) == any line: Line {
    has_judged_both_sides(judged, limits, defect, line) and has_crossed(judged, line)
  }

  // The finding about spots waits for both sides of a line in each pattern, and then always comes.
  claim (result.scatter is not none)
    == (defect.can_scatter and any line: Line { compares_patterns(judged, limits, defect, line) })

  // Each line is reported with its own limit and its own estimate.
  claim every line: Line {
    result.at(line).line == line
      and result.at(line).limit == limits.at(defect, line)
      and result.at(line).sides == result.evidence.sides(line)
      and if result.at(line).cutoff is some(found) { found.estimate == fitted.cutoff(line) }
  }

  claim result.is_fooled() == is_fooled

  claim every line: Line {
    identical(result.at(line).in_spots, fitted.own_line(result.evidence, line, true))
      and identical(result.at(line).in_patches, fitted.own_line(result.evidence, line, false))
  }

  // So are spots and wobble. The wobble's figure and the low end of its range are only ever moved
  // down to steady, and only if no two of her choices disagree.
  claim if result.scatter is some(found) {
    if found.only_at is some(line) {
      found.estimate == fitted.scatter_at(line) and compares_patterns(judged, limits, defect, line)
    } else {
      found.estimate == fitted.scatter
    }
  }

  claim if result.wobble is some(found) {
    found.estimate
      == if disagree(judged, defect) {
        fitted.wobble
      } else {
        Estimate {
          low: min(fitted.wobble.low, 20),
          best: min(fitted.wobble.best, 20),
          high: fitted.wobble.high,
        }
      }
  }

  // Each other verdict is given exactly when its estimate calls for it.
  claim every line: Line {
    if result.at(line).cutoff is some(found) and has_crossed(judged, line) {
      follows_from_range(
        found.verdict,
        found.estimate,
        limits.at(defect, line),
        found.placing == :measured,
      )
    }
  }

  claim if result.scatter is some(found) {
    follows_from_range(found.verdict, found.estimate, 100, found.has_figure)
  }

  claim if result.wobble is some(found) {
    (found.verdict == :inconsistent) == (found.estimate.low > 20)
      and (found.verdict == :steady) == (found.estimate.high <= 20)
  }

  // What spots do at one line is never hidden by the other.
  claim every line: Line {
    if result.scatter is some(found) and compares_patterns(judged, limits, defect, line) {
      allows_for(found, fitted.scatter_at(line))
    }
  }

  // A line is only singled out if it's 10% off or more, and the two together show no leaning.
  claim if result.scatter is some(found) and found.only_at is not none {
    not (90 < found.estimate.best < 110) and not leans(fitted.scatter, 100)
  }

  // A figure is only given for a line where an orange can be drawn and counted.
  claim every line: Line {
    if result.at(line).figure() is some(figure) {
      4 * figure.best > limits.at(defect, :export) and figure.best <= 750
    }
  }

  // If spots fool her, that also takes an orange kept and one sent down in each pattern. Without
  // those, her figure would be half way to a line that could be anywhere.
  claim every line: Line {
    if is_fooled and result.at(line).figure() is not none {
      has_crossed_in_both_patterns(judged, line)
    }
  }

  // No other line that she has crossed is too far out to measure, and nor are spots, if she has
  // crossed such a line in both patterns.
  claim every line: Line {
    if result.at(line).cutoff is some(found) and has_crossed(judged, line) {
      found.placing
        == if is_fooled and not has_crossed_in_both_patterns(judged, line) {
          (spots, patches) = sides_by_pattern(result.evidence, line)
          Placing.never_crossed_in_a_pattern(spots, patches)
        } else if is_in_reach(fitted, limits, defect, line) {
          :measured
        } else {
          :out_of_reach
        }
    }
  }

  claim if result.scatter is some(found) {
    found.has_figure == any line: Line {
      (found.only_at else line) == line
        and compares_patterns(judged, limits, defect, line)
        and has_crossed_in_both_patterns(judged, line)
        and is_in_reach(fitted, limits, defect, line)
    }
  }

  // Where she has crossed a line, she isn't accused while her range leaves room for doubt.
  claim every line: Line {
    if result.at(line).cutoff is some(found) and has_crossed(judged, line) {
      (found.verdict != :strict or found.estimate.high < limits.at(defect, line))
        and (found.verdict != :lenient or found.estimate.low > limits.at(defect, line))
    }
  }

  claim if result.wobble is some(found) {
    found.verdict != :inconsistent or found.estimate.low > 20
  }

  // Whatever the estimate says, she's only inconsistent if two of her own choices disagree.
  claim if result.wobble?.verdict == :inconsistent { disagree(judged, defect) }

  // The same goes for being given a figure that's over steady, which is what the map shows.
  claim if result.wobble is some(found) and found.estimate.best > 20 { disagree(judged, defect) }

  assess_evidence(Evidence(history, limits, defect))
}

// She's only told that good fruit is being sent down, or bad fruit let through, if some was.
pub proof fn blames_real_misses(history: [Judgement], limits: Limits, defect: Defect, line: Line) {
  spec found = assess(history, limits, defect)
  spec judged = found.evidence.judgements
  claim if found.at(line).cutoff?.verdict == :strict {
    any it in judged {
      line.keeps(it.limits.grade(it.fruit)) and not line.keeps(it.chosen)
    }
  }

  claim if found.at(line).cutoff?.verdict == :lenient {
    any it in judged {
      not line.keeps(it.limits.grade(it.fruit)) and line.keeps(it.chosen)
    }
  }

  spec evidence = found.evidence
  prove evidence.limits == limits and evidence.defect == defect
  if found.at(line).cutoff is some(cutoff) and not has_crossed(judged, line) {
    plain_misses_are_real(cutoff.verdict, evidence, line)
  }

  prove if has_crossed(judged, line) and found.at(line).cutoff is some(cutoff) {
    cutoff.estimate == fit(evidence).cutoff(line)
      and follows_from_range(
        cutoff.verdict,
        cutoff.estimate,
        limits.at(defect, line),
        cutoff.placing == :measured,
      )
  }

  prove if found.at(line).cutoff?.verdict == :strict { evidence.has_strict_miss(line) }

  prove if found.at(line).cutoff?.verdict == :lenient { evidence.has_lenient_miss(line) }

  prove every it in judged {
    line.keeps(it.limits.grade(it.fruit)) == (it.fruit.amount(defect) <= limits.at(defect, line))
  }
}

proof fn plain_misses_are_real(verdict: Leaning, evidence: Evidence, line: Line) {
  require follows_from_misses(verdict, evidence, line)
  claim if verdict == :strict { evidence.has_strict_miss(line) }
  claim if verdict == :lenient { evidence.has_lenient_miss(line) }
}

// Someone who has graded every orange that counts rightly is never told of any fault.
pub proof fn spares_the_faultless(history: [Judgement], limits: Limits, defect: Defect) {
  spec found = assess(history, limits, defect)

  require found.evidence.judgements.all(it => it.chosen == it.limits.grade(it.fruit))

  claim found.wobble?.verdict != :inconsistent
  claim found.scatter?.verdict != :strict and found.scatter?.verdict != :lenient
  claim every line: Line {
    found.at(line).cutoff?.verdict != :strict and found.at(line).cutoff?.verdict != :lenient
  }

  blames_real_misses(history, limits, defect, :export)
  blames_real_misses(history, limits, defect, :local)
  prove every one in found.evidence.judgements {
    every other in found.evidence.judgements {
      one.fruit.amount(defect) > other.fruit.amount(defect) or one.chosen.rank <= other.chosen.rank
    }
  }
}

// An orange that this defect didn't decide alone, or did under other limits, changes nothing that's
// said about the defect, wherever it comes in her history and whichever bin she put it in.
pub proof fn ignores_other_fruit(
  before: [Judgement],
  other: Judgement,
  after: [Judgement],
  limits: Limits,
  defect: Defect,
) {
  require not other.counts_for(defect, limits)
  require before.size + after.size < Size.max_items()
  claim if assess(before + [other] + after, limits, defect) returns with_it {
    if assess(before + after, limits, defect) returns without_it { identical(with_it, without_it) }
  }

  prove identical(
    Evidence(before + [other] + after, limits, defect),
    Evidence(before + after, limits, defect),
  )
}

spec fn has_judged_both_sides(
  judged: [Judgement],
  limits: Limits,
  defect: Defect,
  line: Line,
) -> Bool {
  judged.count(it => it.fruit.amount(defect) <= limits.at(defect, line)) >= 3
    and judged.count(it => it.fruit.amount(defect) > limits.at(defect, line)) >= 3
}

spec fn has_crossed(judged: [Judgement], line: Line) -> Bool {
  judged.count(it => line.keeps(it.chosen)) >= 1
    and judged.count(it => not line.keeps(it.chosen)) >= 1
}

// With every orange on one side of her line, a leaning is three misses that are a tenth of the
// limit away from it, or more.
spec fn follows_from_misses(verdict: Leaning, evidence: Evidence, line: Line) -> Bool {
  (defect, limit) = (evidence.defect, evidence.limits.at(evidence.defect, line))
  let_through = evidence.judgements.count(
    it => line.keeps(it.chosen) and 10 * it.fruit.amount(defect) >= 11 * limit
  )
  sent_down = evidence.judgements.count(
    it => not line.keeps(it.chosen) and 10 * it.fruit.amount(defect) <= 9 * limit
  )
  (verdict == :lenient) == (let_through >= 3)
    and (verdict == :strict) == (sent_down >= 3)
    and verdict != :on_the_line
}

spec fn compares_patterns(judged: [Judgement], limits: Limits, defect: Defect, line: Line) -> Bool {
  has_judged_both_sides(judged.filter(it => it.fruit.is_scattered), limits, defect, line)
    and has_judged_both_sides(judged.filter(it => not it.fruit.is_scattered), limits, defect, line)
}

spec fn has_crossed_in_both_patterns(judged: [Judgement], line: Line) -> Bool {
  has_crossed(judged.filter(it => it.fruit.is_scattered), line)
    and has_crossed(judged.filter(it => not it.fruit.is_scattered), line)
}

// Her line, and her lines for spots and for patches, are all over a trace and no more than 75%.
spec fn is_in_reach(fitted: Fit, limits: Limits, defect: Defect, line: Line) -> Bool {
  spots = fitted.cutoff_in_pattern(line, true).round().to_int_clamped()
  patches = fitted.cutoff_in_pattern(line, false).round().to_int_clamped()
  every amount in [fitted.cutoff(line).best, spots, patches] {
    4 * amount > limits.at(defect, :export) and amount <= 750
  }
}

// Of two oranges with the same pattern, the one with no more of the defect went in a worse bin.
spec fn disagree(judged: [Judgement], defect: Defect) -> Bool {
  any one in judged {
    any other in judged {
      (one.fruit.is_scattered == other.fruit.is_scattered or not defect.can_scatter)
        and one.fruit.amount(defect) <= other.fruit.amount(defect)
        and one.chosen.rank > other.chosen.rank
    }
  }
}

// A leaning is a figure that's at least 10% off, with its whole range on that side. A match is a
// measured figure that's less than 10% off, with its whole range within 25%.
spec fn follows_from_range(
  verdict: Leaning,
  estimate: Estimate,
  target: Int,
  has_figure: Bool,
) -> Bool {
  (low, best, high) = (estimate.low, estimate.best, estimate.high)
  is_close = 9 * target < 10 * best < 11 * target
  is_narrow = 3 * target <= 4 * low and 4 * high <= 5 * target
  (verdict == :strict) == (10 * best <= 9 * target and high < target)
    and (verdict == :lenient) == (10 * best >= 11 * target and low > target)
    and (verdict == :on_the_line) == (is_close and is_narrow and has_figure)
}

// She's told if spots fool her at one line, and only cleared if they make less than 10% of a
// difference there.
spec fn allows_for(found: Scatter, at_line: Estimate) -> Bool {
  (not leans(at_line, 100) or found.verdict is :strict | :lenient)
    and (found.verdict != :on_the_line or 90 < at_line.best < 110)
}

spec fn leans(estimate: Estimate, target: Int) -> Bool {
  (10 * estimate.best <= 9 * target and estimate.high < target)
    or (10 * estimate.best >= 11 * target and estimate.low > target)
}

fn assess_evidence(evidence: Evidence) -> Assessment {
  found = fit(evidence)
  scatter = report_scatter(evidence, found)
  export = report_line(evidence, :export, found, shows_fooling(scatter))
  local = report_line(evidence, :local, found, shows_fooling(scatter))
  has_a_line = [export, local].any(it => it.sides.are_both_judged() and it.sides.is_crossed())
  wobble = report_wobble(evidence, found.wobble)

  Assessment { evidence, export, local, wobble: if has_a_line { wobble } else { none }, scatter }
}

fn report_line(evidence: Evidence, line: Line, found: Fit, is_fooled: Bool) -> LineReport {
  (limit, sides) = (evidence.limits.at(evidence.defect, line), evidence.sides(line))
  (estimate, placing) = (found.cutoff(line), place_line(evidence, line, found, is_fooled))
  verdict = if placing == :never_crossed {
    leaning_by_misses(evidence, line)
  } else {
    compare(estimate, limit, placing == :measured)
  }

  LineReport {
    line,
    limit,
    least: evidence.least_amount(),
    sides,
    cutoff: if sides.are_both_judged() { Cutoff { estimate, verdict, placing } } else { none },
    in_spots: found.own_line(evidence, line, true),
    in_patches: found.own_line(evidence, line, false),
  }
}

fn place_line(evidence: Evidence, line: Line, found: Fit, is_fooled: Bool) -> Placing {
  if not evidence.sides(line).is_crossed() { return :never_crossed }

  // Her figure would be half way to a line that could be anywhere.
  if is_fooled {
    (spots, patches) = sides_by_pattern(evidence, line)
    if not (spots.is_crossed() and patches.is_crossed()) {
      return :never_crossed_in_a_pattern(spots, patches)
    }
  }

  if can_reach(evidence, line, found) { :measured } else { :out_of_reach }
}

// If she has never crossed a line, its estimate is mostly a guess, so only her misses are trusted.
fn leaning_by_misses(evidence: Evidence, line: Line) -> Leaning {
  (defect, limit) = (evidence.defect, evidence.limits.at(evidence.defect, line))
  let_through = evidence.judgements.count(
    it => line.keeps(it.chosen) and 100 * it.fruit.amount(defect) >= (100 + tolerance) * limit
  )
  sent_down = evidence.judgements.count(
    it => not line.keeps(it.chosen) and 100 * it.fruit.amount(defect) <= (100 - tolerance) * limit
  )
  if let_through >= misses_to_lean { return :lenient }
  if sent_down >= misses_to_lean { :strict } else { :unclear }
}

// Her line is half way between those for spots and for patches, so both have to be among the
// oranges that can count.
fn can_reach(evidence: Evidence, line: Line, found: Fit) -> Bool {
  claim result == is_in_reach(found, evidence.limits, evidence.defect, line)

  in_patterns = [false, true].map(it => found.cutoff_in_pattern(line, it).round().to_int_clamped())
  (in_patterns + [found.cutoff(line).best]).all(it => evidence.least_amount() <= it <= max_amount)
}

fn report_scatter(evidence: Evidence, found: Fit) -> Scatter? {
  claim if result is some(finding) {
    follows_from_range(finding.verdict, finding.estimate, 100, finding.has_figure)
  }

  claim if result?.only_at is some(line) {
    compares_patterns(evidence.judgements, evidence.limits, evidence.defect, line)
  }

  claim if result is some(finding) and finding.only_at is not none {
    not (90 < finding.estimate.best < 110) and not leans(found.scatter, 100)
  }

  claim if result is some(finding) {
    finding.has_figure == any line: Line {
      (finding.only_at else line) == line
        and compares_patterns(evidence.judgements, evidence.limits, evidence.defect, line)
        and has_crossed_in_both_patterns(evidence.judgements, line)
        and is_in_reach(found, evidence.limits, evidence.defect, line)
    }
  }

  claim every line: Line {
    if result is some(finding)
        and compares_patterns(evidence.judgements, evidence.limits, evidence.defect, line) {
      allows_for(finding, found.scatter_at(line))
    }
  }

  lines = Line.all.filter(line => has_judged_both_patterns(evidence, line))
  if not evidence.defect.can_scatter or lines.is_empty() { return none }
  together = Scatter(found.scatter, lines.any(line => can_measure_spots(evidence, line, found)))
  if shows_fooling(together) { return together }

  // That's half way between her lines, so it can water down or cancel what spots do at each.
  line = lines.first_where(it => leaning(found.scatter_at(it), 100) is :strict | :lenient)
    else lines.first_where(it => is_off(found.scatter_at(it), 100))
    else return together
  Scatter(found.scatter_at(line), can_measure_spots(evidence, line, found), only_at: line)
}

fn Scatter.new(estimate: Estimate, has_figure: Bool, only_at: Line? = none) -> Scatter {
  Scatter { estimate, verdict: compare(estimate, 100, has_figure), has_figure, only_at }
}

// Choices that never disagree could have come from a perfectly steady eye, so however they were
// weighed, her figure is no worse than steady. The top of the range keeps the doubt.
fn report_wobble(evidence: Evidence, weighed: Estimate) -> Wobble {
  estimate = if evidence.has_disagreement() {
    weighed
  } else {
    Estimate {
      low: min(weighed.low, widest_steady_wobble),
      best: min(weighed.best, widest_steady_wobble),
      high: weighed.high,
    }
  }

  Wobble { estimate, verdict: steadiness(estimate) }
}

// Spots can only be compared with patches once she has judged both sides of a line in each.
fn has_judged_both_patterns(evidence: Evidence, line: Line) -> Bool {
  claim result == compares_patterns(evidence.judgements, evidence.limits, evidence.defect, line)

  (spots, patches) = sides_by_pattern(evidence, line)
  spots.are_both_judged() and patches.are_both_judged()
}

// If she has kept every spotted orange, spots may fool her, but there's no telling by how much.
fn can_measure_spots(evidence: Evidence, line: Line, found: Fit) -> Bool {
  claim result
    == (has_crossed_in_both_patterns(evidence.judgements, line)
      and is_in_reach(found, evidence.limits, evidence.defect, line))

  (spots, patches) = sides_by_pattern(evidence, line)
  spots.is_crossed() and patches.is_crossed() and can_reach(evidence, line, found)
}

fn sides_by_pattern(evidence: Evidence, line: Line) -> (Sides, Sides) {
  spots = evidence.judgements.filter(it => it.fruit.is_scattered)
  patches = evidence.judgements.filter(it => not it.fruit.is_scattered)
  (
    count_sides(spots, evidence.limits, evidence.defect, line),
    count_sides(patches, evidence.limits, evidence.defect, line),
  )
}

// What can't be measured can't be said to match.
fn compare(estimate: Estimate, target: Int, has_figure: Bool) -> Leaning {
  verdict = leaning(estimate, target)
  if verdict == :on_the_line and not has_figure { :unclear } else { verdict }
}

fn is_off(estimate: Estimate, target: Int) -> Bool {
  100 * (estimate.best - target).abs() >= tolerance * target
}

fn leaning(estimate: Estimate, target: Int) -> Leaning {
  if is_off(estimate, target) {
    if estimate.high < target { return :strict }
    return if estimate.low > target { :lenient } else { :unclear }
  }

  reach = max(target - estimate.low, estimate.high - target)
  if 100 * reach <= widest_match * target { :on_the_line } else { :unclear }
}

fn steadiness(wobble: Estimate) -> Steadiness {
  if wobble.low > widest_steady_wobble { return :inconsistent }
  if wobble.high <= widest_steady_wobble { :steady } else { :unclear }
}
