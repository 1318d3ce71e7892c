// What the page may say about a sorter, and when it has to hold its tongue.
//
// This file has the code. In assessment/, types.stet has what it returns, claims.stet what's proved
// of it, and specs.stet the words that those claims use.
import ./evidence { Evidence, Judgement, Sides, count_sides }
import ./fit { Estimate, Fit, fit }
import ./grading { Defect, Limits, Line, max_amount }

part assessment/types, assessment/claims, assessment/specs

// A cutoff that's off by less than this percentage of the limit isn't worth correcting.
pub const tolerance = 10

// She's only said to be on the line once her whole range is within this percentage of it.
const widest_match = 25

// At a line that she has never crossed, it takes this many plain misses to show a leaning.
const misses_to_lean = 3

// A wobble of more than this percentage is inconsistent.
pub const widest_steady_wobble = 20

pub fn assess(history: [Judgement], limits: Limits, defect: Defect) -> Assessment {
  // The history is only ever seen through the evidence for that defect.
  claim result.evidence == Evidence(history, limits, defect)
  claim identical(result, assess_evidence(Evidence(history, limits, defect)))

  assess_evidence(Evidence(history, limits, defect))
}

fn assess_evidence(evidence: Evidence) -> Assessment {
  found = fit(evidence)
  scatter = report_scatter(evidence, found)
  export = report_line(evidence, :export, found, shows_fooling(scatter))
  local = report_line(evidence, :local, found, shows_fooling(scatter))
  has_a_line = [export, local].any(it => it.sides.are_both_judged() and it.sides.is_crossed())
  wobble = report_wobble(evidence, found.wobble)

  Assessment { evidence, export, local, wobble: if has_a_line { wobble } else { none }, scatter }
}

fn report_line(evidence: Evidence, line: Line, found: Fit, is_fooled: Bool) -> LineReport {
  (limit, sides) = (evidence.limits.at(evidence.defect, line), evidence.sides(line))
  (estimate, placing) = (found.cutoff(line), place_line(evidence, line, found, is_fooled))
  verdict = if placing == :never_crossed {
    leaning_by_misses(evidence, line)
  } else {
    compare(estimate, limit, placing == :measured)
  }

  LineReport {
    line,
    limit,
    least: evidence.least_amount(),
    sides,
    cutoff: if sides.are_both_judged() { Cutoff { estimate, verdict, placing } } else { none },
    in_spots: found.own_line(evidence, line, true),
    in_patches: found.own_line(evidence, line, false),
  }
}

fn place_line(evidence: Evidence, line: Line, found: Fit, is_fooled: Bool) -> Placing {
  if not evidence.sides(line).is_crossed() { return :never_crossed }

  // Her figure would be half way to a line that could be anywhere.
  if is_fooled {
    (spots, patches) = sides_by_pattern(evidence, line)
    if not (spots.is_crossed() and patches.is_crossed()) {
      return :never_crossed_in_a_pattern(spots, patches)
    }
  }

  if can_reach(evidence, line, found) { :measured } else { :out_of_reach }
}

// If she has never crossed a line, its estimate is mostly a guess, so only her misses are trusted.
fn leaning_by_misses(evidence: Evidence, line: Line) -> Leaning {
  (defect, limit) = (evidence.defect, evidence.limits.at(evidence.defect, line))
  let_through = evidence.judgements.count(
    it => line.keeps(it.chosen) and 100 * it.fruit.amount(defect) >= (100 + tolerance) * limit
  )
  sent_down = evidence.judgements.count(
    it => not line.keeps(it.chosen) and 100 * it.fruit.amount(defect) <= (100 - tolerance) * limit
  )
  if let_through >= misses_to_lean { return :lenient }
  if sent_down >= misses_to_lean { :strict } else { :unclear }
}

// Her line is half way between those for spots and for patches, so both have to be among the
// oranges that can count.
fn can_reach(evidence: Evidence, line: Line, found: Fit) -> Bool {
  claim result == is_in_reach(found, evidence.limits, evidence.defect, line)

  in_patterns = [false, true].map(it => found.cutoff_in_pattern(line, it).round().to_int_clamped())
  (in_patterns + [found.cutoff(line).best]).all(it => evidence.least_amount() <= it <= max_amount)
}

fn report_scatter(evidence: Evidence, found: Fit) -> Scatter? {
  lines = Line.all.filter(line => has_judged_both_patterns(evidence, line))
  if not evidence.defect.can_scatter or lines.is_empty() { return none }
  together = Scatter(found.scatter, lines.any(line => can_measure_spots(evidence, line, found)))
  if shows_fooling(together) { return together }

  // That's half way between her lines, so it can water down or cancel what spots do at each.
  line = lines.first_where(it => leaning(found.scatter_at(it), 100) is :strict | :lenient)
    else lines.first_where(it => is_off(found.scatter_at(it), 100))
    else return together
  Scatter(found.scatter_at(line), can_measure_spots(evidence, line, found), only_at: line)
}

fn Scatter.new(estimate: Estimate, has_figure: Bool, only_at: Line? = none) -> Scatter {
  Scatter { estimate, verdict: compare(estimate, 100, has_figure), has_figure, only_at }
}

// Choices that never disagree could have come from a perfectly steady eye, so however they were
// weighed, her figure is no worse than steady. The top of the range keeps the doubt.
fn report_wobble(evidence: Evidence, weighed: Estimate) -> Wobble {
  estimate = if evidence.has_disagreement() {
    weighed
  } else {
    Estimate {
      low: min(weighed.low, widest_steady_wobble),
      best: min(weighed.best, widest_steady_wobble),
      high: weighed.high,
    }
  }

  Wobble { estimate, verdict: steadiness(estimate) }
}

// Spots can only be compared with patches once she has judged both sides of a line in each.
fn has_judged_both_patterns(evidence: Evidence, line: Line) -> Bool {
  claim result == compares_patterns(evidence.judgements, evidence.limits, evidence.defect, line)

  (spots, patches) = sides_by_pattern(evidence, line)
  spots.are_both_judged() and patches.are_both_judged()
}

// If she has kept every spotted orange, spots may fool her, but there's no telling by how much.
fn can_measure_spots(evidence: Evidence, line: Line, found: Fit) -> Bool {
  claim result
    == (has_crossed_in_both_patterns(evidence.judgements, line)
      and is_in_reach(found, evidence.limits, evidence.defect, line))

  (spots, patches) = sides_by_pattern(evidence, line)
  spots.is_crossed() and patches.is_crossed() and can_reach(evidence, line, found)
}

fn sides_by_pattern(evidence: Evidence, line: Line) -> (Sides, Sides) {
  spots = evidence.judgements.filter(it => it.fruit.is_scattered)
  patches = evidence.judgements.filter(it => not it.fruit.is_scattered)
  (
    count_sides(spots, evidence.limits, evidence.defect, line),
    count_sides(patches, evidence.limits, evidence.defect, line),
  )
}

// What can't be measured can't be said to match.
fn compare(estimate: Estimate, target: Int, has_figure: Bool) -> Leaning {
  verdict = leaning(estimate, target)
  if verdict == :on_the_line and not has_figure { :unclear } else { verdict }
}

fn is_off(estimate: Estimate, target: Int) -> Bool {
  100 * (estimate.best - target).abs() >= tolerance * target
}

fn leaning(estimate: Estimate, target: Int) -> Leaning {
  if is_off(estimate, target) {
    if estimate.high < target { return :strict }
    return if estimate.low > target { :lenient } else { :unclear }
  }

  reach = max(target - estimate.low, estimate.high - target)
  if 100 * reach <= widest_match * target { :on_the_line } else { :unclear }
}

fn steadiness(wobble: Estimate) -> Steadiness {
  if wobble.low > widest_steady_wobble { return :inconsistent }
  if wobble.high <= widest_steady_wobble { :steady } else { :unclear }
}
