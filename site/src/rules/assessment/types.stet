// What's found about a sorter's eye for one defect.
part of assessment

pub type Leaning = strict | lenient | on_the_line | unclear
pub type Steadiness = steady | inconsistent | unclear

// How far her choices show where a line is. Only a line that's measured has a figure.
pub type Placing =
  | measured
  | out_of_reach   // She has crossed it, but it's estimated to be past the oranges that can count.
  | never_crossed  // She has kept every orange there, or sent every one down.
  // Spots fool her, and she has done that with every orange of one pattern, or of each.
  | never_crossed_in_a_pattern(spots: Sides, patches: Sides)

// Unless it's measured, the verdict shows which way she leans, but the estimate doesn't show by how
// much.
pub data Cutoff { estimate: Estimate, verdict: Leaning, placing: Placing }

pub data Wobble { estimate: Estimate, verdict: Steadiness }

// What she allows in spots, as a percentage of what she allows in one patch.
pub data Scatter {
  estimate: Estimate,
  verdict: Leaning,
  has_figure: Bool,
  only_at: Line? = none,  // It's for both lines together, unless it names one.
}

pub data LineReport {
  line: Line,
  limit: Int,
  least: Int,  // A line can be measured from this amount up to `max_amount`.
  sides: Sides,
  cutoff: Cutoff?,
  in_spots: F64,  // Her estimated line for each pattern. Her cutoff is half way between the two.
  in_patches: F64,
}

// Where she draws the line, if there's a figure to show for that.
pub fn LineReport.figure(self) -> Estimate? {
  claim (result is not none) == (@cutoff?.placing == :measured)
  claim result is none or result == @cutoff?.estimate

  found = try @cutoff
  if found.placing == :measured { found.estimate } else { none }
}

// A finding is none until she has judged enough to have one. The views draw only from this.
pub type Assessment {
  pub readonly evidence: Evidence,
  pub readonly export: LineReport,
  pub readonly local: LineReport,
  pub readonly wobble: Wobble?,
  pub readonly scatter: Scatter?,
}

pub fn Assessment.at(self, line: Line) -> LineReport {
  match line {
    :export => @export
    :local => @local
  }
}

pub fn Assessment.lines_found(self) -> Size { Line.all.count(line => @at(line).cutoff is not none) }

pub fn Assessment.is_fooled(self) -> Bool { shows_fooling(@scatter) }

fn shows_fooling(scatter: Scatter?) -> Bool { scatter?.verdict is some(:strict | :lenient) }
