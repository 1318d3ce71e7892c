// Estimates how a sorter sees one defect.
//
// The model is the usual one from psychophysics. The eye judges by ratios, so everything is on a
// logarithmic scale. The chance that she sends an orange down rises along an S-shaped curve as its
// defect grows. The middle of that curve is her cutoff, and its width is her wobble. The two are
// separate numbers, which is what tells a strict sorter from an inconsistent one.
//
// Every combination on a grid is weighed by how well it explains her choices, which is Bayes' rule.
// Whatever the grid can't explain as a cutoff it puts down to wobble, so it has to hold every place
// where she could draw a line, and give each of them a fair chance.
import ./evidence { Evidence }
import ./grading { Line, max_amount }

// A figure, with a range that has about a 90% chance of holding the truth, or better.
pub data Estimate { low: Int, best: Int, high: Int } where low <= best <= high

pub data Fit {
  export: Estimate,  // Her cutoffs, in tenths of a percent.
  local: Estimate,
  // How far from her cutoff, in percent, she still goes the other way 1 time in 4.
  wobble: Estimate,
  // Her cutoff for scattered spots, as a percentage of her cutoff for a patch: at each line, and
  // for the two together.
  export_scatter: Estimate,
  local_scatter: Estimate,
  scatter: Estimate,
}

// The share of the weight that's left out at each end of a range.
const usual_tail = 0.05

// Cutoffs are tried in steps of about 4.5%, past every orange that can count and this many steps
// more. One that's further out keeps every orange, or sends them all down.
const step = 0.044
const margin = 12

// No two amounts are further apart than this.
const max_steps = 151
type Steps = Int where 0 <= it <= max_steps

// Before any evidence, a cutoff is thought likeliest near the limit. But on each side of it, these
// chances go to one that could be anywhere, and to her never crossing the line at all.
const far_chance = 0.2
const never_chance = 0.04

// Scattering moves her cutoff some steps one way, and a single patch as far the other. That's the
// shift, and it's usually no more than this.
const usual_shift = 8

// How likely a much larger shift is thought, beside none at all.
const far_shift_weight = 0.03

// The chance that spots fool her by a different amount at each line.
const unlike_shifts_chance = 0.04

// Each width of the curve that's tried is √2 times the one before.
const width_count = 9
const narrowest_width = 0.04

// Anyone's finger slips now and then, and one slip shouldn't move her line.
const slip_chance = 0.02

pub fn Fit.cutoff(self, line: Line) -> Estimate {
  match line {
    :export => @export
    :local => @local
  }
}

pub fn Fit.scatter_at(self, line: Line) -> Estimate {
  match line {
    :export => @export_scatter
    :local => @local_scatter
  }
}

// Where she most likely draws a line for just one pattern. Her cutoff is half way between the two.
pub fn Fit.cutoff_in_pattern(self, line: Line, is_scattered: Bool) -> F64 {
  scatter = @scatter_at(line)
  F64(@cutoff(line).best) * (F64(scatter.best) / 100.0).pow(if is_scattered { 0.5 } else { -0.5 })
}

// The same, but kept to where her choices in that pattern leave room for it. It's worked out from
// two rounded figures, which at a small limit can carry it past her oranges.
pub fn Fit.own_line(self, evidence: Evidence, line: Line, is_scattered: Bool) -> F64 {
  room = Gap(evidence, line, is_scattered)

  // Amounts are whole numbers, and her line is short of one that she sent down.
  min(max(@cutoff_in_pattern(line, is_scattered), room.kept), room.sent - 0.5)
}

pub fn fit(evidence: Evidence) -> Fit {
  // What she'd export she wouldn't juice, so her lines are never the other way round.
  claim result.export.best <= result.local.best

  // However her choices were weighed, a range only leaves out the right answer on a side where
  // she has really erred.
  claim every line: Line {
    limit = evidence.limits.at(evidence.defect, line)
    (result.cutoff(line).high >= limit or evidence.has_strict_miss(line))
      and (result.cutoff(line).low <= limit or evidence.has_lenient_miss(line))
  }

  claim every scatter in [result.scatter, result.export_scatter, result.local_scatter] {
    (scatter.high >= 100 or evidence.has_favored(false))
      and (scatter.low <= 100 or evidence.has_favored(true))
  }

  reach = shift_reach(evidence)
  var export = Tally(evidence, :export, reach), local = Tally(evidence, :local, reach)
  var widths = List<F64>()

  // Her two cutoffs share a width. Once that's fixed, only their shifts tie one to the other.
  for width in 0..width_count {
    prior = bell(width - width_count / 2, 3.5)
    at_export = export.weigh(evidence, curve_width(F64(width)))
    at_local = local.weigh(evidence, curve_width(F64(width)))
    widths.push(export.add(at_export, at_local, prior))
    _ = local.add(at_local, at_export, prior)
  }

  tail = tail_for(export.middle() / local.middle(), curve_width(position_of(0.5, widths)))
  (export_cutoff, export_scatter) = export.cutoff_and_scatter(evidence, tail)
  (local_cutoff, local_scatter) = local.cutoff_and_scatter(evidence, tail)
  (export_line, local_line) = in_order(export_cutoff, local_cutoff)
  Fit {
    export: export_line.fair_to_line(evidence, :export),
    local: local_line.fair_to_line(evidence, :local),
    wobble: summarize(widths, usual_tail, at => 100.0 * (3.0.pow(curve_width(at)) - 1.0)),
    export_scatter: export_scatter.fair_to_spots(evidence),
    local_scatter: local_scatter.fair_to_spots(evidence),
    scatter: half_way(export_scatter, local_scatter).fair_to_spots(evidence),
  }
}

fn curve_width(position: F64) -> F64 { narrowest_width * (position / 2.0).exp2() }

// Each choice is weighed once at each line, as if she had looked twice. When her lines are within a
// wobble of each other, that counts one look twice, and the weights come out too sure of
// themselves. So the ranges take in more of them. For two lines in one place, a quarter of the
// usual tail makes a range about √2 times as wide, which undoes the doubling.
fn tail_for(ratio_of_lines: F64, width: F64) -> F64 {
  overlap = (-ratio_of_lines.ln().abs() / width).exp()
  usual_tail / (1.0 + 3.0 * overlap)
}

// The largest shift to try: the usual, on top of the most that any two of her choices call for.
// A larger one would only let a guess about one pattern drag her line away from the other.
fn shift_reach(evidence: Evidence) -> Steps {
  (judgements, defect) = (evidence.judgements, evidence.defect)
  spot_count = judgements.count(it => it.fruit.is_scattered)
  if not defect.can_scatter or spot_count == 0 or spot_count == judgements.size { return 0 }

  var ratio = 1.0
  for better in judgements {
    for worse in judgements {
      if worse.chosen.rank > better.chosen.rank
          and worse.fruit.is_scattered != better.fruit.is_scattered {
        ratio = max(ratio, F64(better.fruit.amount(defect)) / F64(worse.fruit.amount(defect)))
      }
    }
  }

  usual_shift + steps_in(ratio) / 2
}

// The ratio is of a larger amount to a smaller.
fn steps_in(ratio: F64) -> Steps { (ratio.ln() / step).round().to_int_clamped(0, max_steps) }

// The grid for one line, and the weight that has gathered on each of its cutoffs and shifts.
type Tally {
  line: Line,
  lowest: F64,  // The first cutoff on the grid.
  reach: Steps,
  cutoff_prior: List<F64>,
  shift_prior: List<F64>,
  cutoffs: List<F64>,
  shifts: List<F64>,
}
  claim @cutoffs.size == @cutoff_prior.size and @cutoffs.size >= 2 * @reach + 2
  claim @shifts.size == @shift_prior.size and @shifts.size == 2 * @reach + 1

fn Tally.new(evidence: Evidence, line: Line, reach: Steps) -> Tally {
  limit = F64(evidence.limits.at(evidence.defect, line))
  below = steps_in(limit / F64(evidence.least_amount())) + margin + reach
  above = steps_in(F64(max_amount) / limit) + margin + reach

  near = shares(List.filled_by(below + 1 + above, at => bell(at - below, 9.0)))
  var cutoff_prior = List.filled_by(near.size, at => {
    far = far_chance / F64(if at < below { below } else { above + 1 })
    far + (1.0 - 2.0 * (far_chance + never_chance)) * near[at]
  })

  cutoff_prior[0] += never_chance
  cutoff_prior[near.size - 1] += never_chance

  Tally {
    line,
    lowest: limit / (step * F64(below)).exp(),
    reach,
    cutoff_prior,
    shift_prior: shares(
      List.filled_by(2 * reach + 1, at => bell(at - reach, 3.5) + far_shift_weight)
    ),
    cutoffs: List.filled(near.size, 0.0),
    shifts: List.filled(2 * reach + 1, 0.0),
  }
}

// How likely her choices at one line are, for one width. `totals` has that for each shift, over all
// the cutoffs.
data Curves { patches: List<F64>, spots: List<F64>, totals: List<F64> }

fn Tally.weigh(self, evidence: Evidence, width: F64) -> Curves {
  (patches, spots) = (@curve(evidence, width, false), @curve(evidence, width, true))
  totals = List.filled_by(@shifts.size, shift => {
    var total = 0.0
    opposite = 2 * @reach - shift
    for at, prior in @cutoff_prior { total += prior * patches[at + opposite] * spots[at + shift] }
    total
  })

  Curves { patches, spots, totals }
}

// How likely her choices in one pattern are, for each step at which the curve's middle might be.
// It runs past each end of the grid by as far as a shift can reach.
fn Tally.curve(self, evidence: Evidence, width: F64, is_scattered: Bool) -> List<F64> {
  var all_down = 1.0, all_kept = 1.0, between = List.filled(@cutoffs.size - 2 * @reach - 2, 1.0)
  for judgement in evidence.judgements {
    if judgement.fruit.is_scattered != is_scattered { continue }
    is_kept = @line.keeps(judgement.chosen)
    all_down *= if is_kept { slip_chance } else { 1.0 - slip_chance }
    all_kept *= if is_kept { 1.0 - slip_chance } else { slip_chance }

    // The odds against her choice change by the same factor at each step, which saves an `exp`.
    slope = if is_kept { -1.0 / width } else { 1.0 / width }
    size = (F64(judgement.fruit.amount(evidence.defect)) / @lowest).ln()
    factor = (slope * step).exp()
    var odds = (slope * (step * F64(@reach) - size)).exp()
    for edit likelihood in between {
      odds *= factor
      likelihood *= slip_chance + (1.0 - 2.0 * slip_chance) / (1.0 + odds)
    }
  }

  List.filled(2 * @reach + 1, all_down) + between + List.filled(2 * @reach + 1, all_kept)
}

// Adds this line's weights for one width, each shift counting for as much as the other line bears
// it out. Returns the weight that was added, which is the same for both lines.
fn Tally.add(edit self, own: Curves, other: Curves, width_prior: F64) -> F64 {
  at_any_shift = dot(@shift_prior, other.totals)
  factors = List.filled_by(@shifts.size, shift => {
    support =
      (1.0 - unlike_shifts_chance) * other.totals[shift] + unlike_shifts_chance * at_any_shift
    width_prior * @shift_prior[shift] * support
  })

  (added, patches, spots) = (dot(factors, own.totals), own.patches, own.spots)
  for shift, factor in factors {
    weight = factor * own.totals[shift]
    @shifts[shift] += weight

    // Most shifts have too little weight to move a figure, and leaving them out saves time.
    if weight < 0.00001 * added { continue }
    opposite = 2 * @reach - shift
    for at, prior in @cutoff_prior {
      @cutoffs[at] += factor * prior * patches[at + opposite] * spots[at + shift]
    }
  }

  added
}

fn Tally.cutoff_at(self, position: F64) -> F64 { @lowest * (step * position).exp() }

fn Tally.middle(self) -> F64 { @cutoff_at(position_of(0.5, @cutoffs)) }

// With few oranges near her line, the priors could still put a figure where her choices say that it
// isn't. The range is left as wide as it was, since any one of those might have been a slip.
fn Tally.cutoff_and_scatter(self, evidence: Evidence, tail: F64) -> (Estimate, Estimate) {
  (patches, spots) = (@gap(evidence, false), @gap(evidence, true))
  cutoff = summarize(@cutoffs, tail, at => @cutoff_at(at))
  scatter = summarize(@shifts, tail, at => 100.0 * (2.0 * step * (at - F64(@reach))).exp())
  (
    cutoff.within((patches.kept * spots.kept).sqrt(), (patches.sent * spots.sent).sqrt()),
    scatter.within(100.0 * spots.kept / patches.sent, 100.0 * spots.sent / patches.kept),
  )
}

// The room that her choices leave for a line: from the most that she kept to the least that she
// sent down. If those overlap, it could be anywhere.
data Gap { kept: F64 = 0.0, sent: F64 = F64.infinity() }

// Where no shift is tried, spots and patches share one line.
fn Tally.gap(self, evidence: Evidence, is_scattered: Bool) -> Gap {
  Gap(evidence, @line, if @reach > 0 { is_scattered } else { none })
}

// It's for one pattern, or with none for both.
fn Gap.new(evidence: Evidence, line: Line, is_scattered: Bool?) -> Gap {
  var gap = Gap {}
  for judgement in evidence.judgements {
    if is_scattered is some(wanted) and judgement.fruit.is_scattered != wanted { continue }
    amount = F64(judgement.fruit.amount(evidence.defect))
    if line.keeps(judgement.chosen) {
      gap.kept = max(gap.kept, amount)
    } else {
      gap.sent = min(gap.sent, amount)
    }
  }

  if gap.kept < gap.sent { gap } else { Gap {} }
}

fn Estimate.within(self, least: F64, most: F64) -> Estimate {
  spanning(to_figure(min(max(F64(@best), least), most)), @low, @high)
}

// With no orange between her lines, their priors can carry one past the other. They then meet in
// the middle, which her choices leave room for at both.
fn in_order(export: Estimate, local: Estimate) -> (Estimate, Estimate) {
  if export.best <= local.best { return (export, local) }
  middle = to_figure((F64(export.best) * F64(local.best)).sqrt())
  (spanning(middle, export.low, export.high), spanning(middle, local.low, local.high))
}

// Until she has missed one way, her line could be right, so its range has to reach the limit.
fn Estimate.fair_to_line(self, evidence: Evidence, line: Line) -> Estimate {
  limit = evidence.limits.at(evidence.defect, line)
  if @high < limit and not evidence.has_strict_miss(line) {
    return Estimate { ..self, high: limit }
  }

  if @low > limit and not evidence.has_lenient_miss(line) { return Estimate { ..self, low: limit } }
  self
}

// In the same way, spots may make no difference to her until she has favored one pattern.
fn Estimate.fair_to_spots(self, evidence: Evidence) -> Estimate {
  if @high < 100 and not evidence.has_favored(false) { return Estimate { ..self, high: 100 } }
  if @low > 100 and not evidence.has_favored(true) { return Estimate { ..self, low: 100 } }
  self
}

// A figure, with the shortest range that holds it and both ends.
fn spanning(best: Int, one_end: Int, other_end: Int) -> Estimate {
  Estimate {
    low: min(best, min(one_end, other_end)),
    best,
    high: max(best, max(one_end, other_end)),
  }
}

fn half_way(a: Estimate, b: Estimate) -> Estimate {
  spanning(
    to_figure((F64(a.best) * F64(b.best)).sqrt()),
    to_figure((F64(a.low) * F64(b.low)).sqrt()),
    to_figure((F64(a.high) * F64(b.high)).sqrt()),
  )
}

fn bell(distance: Int, spread: F64) -> F64 { (-0.5 * (F64(distance) / spread).powi(2)).exp() }

fn dot(a: [F64], b: [F64]) -> F64 {
  var total = 0.0
  for at, value in a { total += value * b[at] }
  total
}

fn shares(weights: [F64]) -> List<F64> {
  total = weights.sum()
  weights.map(weight => weight / total)
}

// `value_at` turns a position on the grid into a figure. It may rise or fall along the grid.
fn summarize(weights: [F64], tail: F64, value_at: fn(F64) -> F64) -> Estimate {
  first = to_figure(value_at(position_of(tail, weights)))
  best = to_figure(value_at(position_of(0.5, weights)))
  last = to_figure(value_at(position_of(1.0 - tail, weights)))
  spanning(best, first, last)
}

// Figures are compared by their ratios, so none is rounded down to nothing.
fn to_figure(value: F64) -> Int { value.round().to_int_clamped(low: 1) }

// The position that has this share of the weight below it. Each weight is spread over its cell.
fn position_of(share: F64, weights: [F64]) -> F64 {
  var remaining = share * weights.sum()
  for at, weight in weights {
    if remaining < weight { return F64(at) - 0.5 + remaining / weight }
    remaining -= weight
  }

  F64(weights.size) - 0.5
}
