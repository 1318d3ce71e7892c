// Estimates how a sorter sees one defect.
//
// The model is the usual one from psychophysics. The eye judges by ratios, so everything is on a
// logarithmic scale. The chance that she sends an orange down rises along an S-shaped curve as its
// defect grows. The middle of that curve is her cutoff, and its width is her wobble. The two are
// separate numbers, which is what tells a strict sorter from an inconsistent one.
//
// Every combination on a grid is weighed by how well it explains her choices, which is Bayes' rule.
import ./evidence { Evidence }
import ./grading { Line }

// A figure, with a range that has a 90% chance of holding the truth.
pub data Estimate { low: Int, best: Int, high: Int }

pub data Fit {
  export: Estimate,  // Her cutoffs, in tenths of a percent.
  local: Estimate,
  // How far from her cutoff, in percent, she still goes the other way 1 time in 4.
  wobble: Estimate,
  scatter: Estimate,  // Her cutoff for scattered spots, as a percentage of her cutoff for a patch.
}

// Cutoffs are tried in steps of about 4.5%, from a third of the limit to three times it.
const step = 0.044
const cutoff_reach = 24

// Scattering moves her cutoff by up to this many steps one way, and a single patch as far the
// other.
const shift_reach = 8

// Each width of the curve that's tried is √2 times the one before.
const width_count = 9
const narrowest_width = 0.04

// Anyone's finger slips now and then, and one slip shouldn't move her line.
const slip_chance = 0.02

pub fn Fit.cutoff(self, line: Line) -> Estimate {
  match line {
    :export => @export
    :local => @local
  }
}

// The weight that has gathered on each value of each unknown.
data Tally {
  export: List<F64> = List.filled(2 * cutoff_reach + 1, 0.0),
  local: List<F64> = List.filled(2 * cutoff_reach + 1, 0.0),
  widths: List<F64> = List.filled(width_count, 0.0),
  shifts: List<F64> = List.filled(2 * shift_reach + 1, 0.0),
}

pub fn fit(evidence: Evidence) -> Fit {
  var tally = Tally {}
  for width in 0..width_count { tally.weigh_width(evidence, width) }

  limits = evidence.limits.allowance(evidence.defect)
  Fit {
    export: summarize(tally.export, at => F64(limits.export) * cutoff_ratio(at)),
    local: summarize(tally.local, at => F64(limits.local) * cutoff_ratio(at)),
    wobble: summarize(tally.widths, at => 100.0 * (3.0.pow(curve_width(at)) - 1.0)),
    scatter: summarize(tally.shifts, at => 100.0 * (2.0 * step * (at - shift_reach)).exp()),
  }
}

fn cutoff_ratio(position: F64) -> F64 { (step * (position - cutoff_reach)).exp() }

fn curve_width(position: F64) -> F64 { narrowest_width * (position / 2.0).exp2() }

// Her two cutoffs share a width and a shift. Once those are fixed, each can be weighed by itself.
fn Tally.weigh_width(edit self, evidence: Evidence, width: Int) {
  export_curves = Curves(evidence, :export, curve_width(F64(width)))
  local_curves = Curves(evidence, :local, curve_width(F64(width)))
  reach = if evidence.defect.can_scatter { shift_reach } else { 0 }

  for shift in -reach..=reach {
    prior = bell(width - width_count / 2, 3.5) * bell(shift, 3.5)
    (export, local) = (export_curves.weights(shift), local_curves.weights(shift))
    (export_total, local_total) = (export.sum(), local.sum())
    for at in 0..export.size {
      @export[at] += prior * export[at] * local_total
      @local[at] += prior * local[at] * export_total
    }

    @widths[width] += prior * export_total * local_total
    @shifts[shift + shift_reach] += prior * export_total * local_total
  }
}

// How likely her choices at one line are, for each step at which the curve's middle might be.
data Curves { patches: List<F64>, spots: List<F64> }

const curve_reach = cutoff_reach + shift_reach

fn Curves.new(evidence: Evidence, line: Line, width: F64) -> Curves {
  limit = F64(evidence.limits.at(evidence.defect, line))
  var patches = List.filled(2 * curve_reach + 1, 1.0), spots = List.filled(2 * curve_reach + 1, 1.0)

  for judgement in evidence.judgements {
    size = (F64(judgement.fruit.amount(evidence.defect)) / limit).ln()
    direction = if line.keeps(judgement.chosen) { -1.0 } else { 1.0 }
    edit curve = if judgement.fruit.is_scattered { spots } else { patches }
    for at in 0..curve.size {
      curve[at] *= chance(direction * (size - step * F64(at - curve_reach)) / width)
    }
  }

  Curves { patches, spots }
}

// The weight of each cutoff. Before any evidence, those near the limit are thought likeliest.
fn Curves.weights(self, shift: Int) -> List<F64> {
  List.filled_by(2 * cutoff_reach + 1, at => {
    middle = at + shift_reach
    bell(at - cutoff_reach, 9.0) * @patches[middle - shift] * @spots[middle + shift]
  })
}

fn chance(widths_past_cutoff: F64) -> F64 {
  slip_chance + (1.0 - 2.0 * slip_chance) / (1.0 + (-widths_past_cutoff).exp())
}

fn bell(distance: Int, spread: F64) -> F64 { (-0.5 * (F64(distance) / spread).powi(2)).exp() }

// `value_at` turns a position on the grid into a figure. It may rise or fall along the grid.
fn summarize(weights: [F64], value_at: fn(F64) -> F64) -> Estimate {
  first = value_at(position_of(0.05, weights)).round().to_int_clamped()
  best = value_at(position_of(0.5, weights)).round().to_int_clamped()
  last = value_at(position_of(0.95, weights)).round().to_int_clamped()
  Estimate { low: min(first, last), best, high: max(first, last) }
}

// The position that has this share of the weight below it. Each weight is spread over its cell.
fn position_of(share: F64, weights: [F64]) -> F64 {
  var remaining = share * weights.sum()
  for at, weight in weights {
    if remaining < weight { return F64(at) - 0.5 + remaining / weight }
    remaining -= weight
  }

  F64(weights.size) - 0.5
}
