// How figures and findings are put into words.
import ./rules/assessment { Assessment, LineReport, Scatter, Wobble }
import ./rules/drift { Drift }
import ./rules/evidence { Sides, needed_per_side }
import ./rules/exam { Exam }
import ./rules/fit { Estimate }
import ./rules/grading { Defect, Grade, Line, max_amount }
import ./rules/settings { Difference }
import ./rules/standing { Standing }

pub type Tone = waiting | unsure | good | leaning | wobbling | failed

pub data Verdict { label: Text, tone: Tone }

const too_early = Verdict { label: "Too early", tone: :waiting }
const not_sure = Verdict { label: "Not sure yet", tone: :unsure }

pub fn leaning(report: LineReport) -> Verdict {
  claim (result.tone == :waiting) == (report.cutoff is none)
  claim (result.label == "Too strict") == (report.cutoff?.verdict == :strict)
  claim (result.label == "Too lenient") == (report.cutoff?.verdict == :lenient)
  claim (result.label == "On the line") == (report.cutoff?.verdict == :on_the_line)

  found = report.cutoff else return too_early
  match found.verdict {
    :strict => Verdict { label: "Too strict", tone: :leaning }
    :lenient => Verdict { label: "Too lenient", tone: :leaning }
    :on_the_line => Verdict { label: "On the line", tone: :good }
    :unclear => not_sure
  }
}

pub fn steadiness(wobble: Wobble?) -> Verdict {
  claim (result.tone == :waiting) == (wobble is none)
  claim (result.label == "Steady") == (wobble?.verdict == :steady)
  claim (result.label == "Inconsistent") == (wobble?.verdict == :inconsistent)

  found = wobble else return too_early
  match found.verdict {
    :steady => Verdict { label: "Steady", tone: :good }
    :inconsistent => Verdict { label: "Inconsistent", tone: :wobbling }
    :unclear => not_sure
  }
}

pub fn scatter(finding: Scatter?) -> Verdict {
  claim (result.tone == :waiting) == (finding is none)
  claim (result.label == "Fooled") == (finding?.verdict == :strict or finding?.verdict == :lenient)
  claim (result.label == "Not fooled") == (finding?.verdict == :on_the_line)

  found = finding else return too_early
  match found.verdict {
    :strict | :lenient => Verdict { label: "Fooled", tone: :leaning }
    :on_the_line => Verdict { label: "Not fooled", tone: :good }
    :unclear => not_sure
  }
}

pub fn line_sentence(report: LineReport) -> Text {
  cutoff = report.cutoff else return still_needed(report.sides)
  (line, own, least) = (report.line, cutoff.estimate, report.least)
  no_telling = "so there's no telling where you draw this line."
  place = match cutoff.placing {
    :measured => "You draw it at about {percent(own.best)}, {likely_range(own, least)}."
    :out_of_reach => "You draw it too far out to measure, since only oranges from {percent(least)} to {percent(max_amount)} count."
    :never_crossed => "You've put every one in {bins_used(line, report.sides)}, {no_telling}"
    :never_crossed_in_a_pattern(spots, patches) =>
      "You've put {one_sided_patterns(line, spots, patches)}, {no_telling}"
  }

  "{place} The limit is {percent(report.limit)}."
}

// An end of the range that's too far out to measure is left open.
fn likely_range(cutoff: Estimate, least: Int) -> Text {
  match (cutoff.low >= least, cutoff.high <= max_amount) {
    (true, true) => "and probably between {percent(cutoff.low)} and {percent(cutoff.high)}"
    (true, false) => "and probably at {percent(cutoff.low)} or more"
    (false, true) => "and probably at {percent(cutoff.high)} or less"
    (false, false) => "though it could be anywhere"
  }
}

fn still_needed(sides: Sides) -> Text {
  var needs = List<Text>()
  if sides.within < needed_per_side {
    needs.push("{needed_per_side - sides.within} more within the limit")
  }

  if sides.over < needed_per_side {
    needs.push("{needed_per_side - sides.over} more over the limit")
  }

  "Nothing is said until you've judged {needs.join(" and ")}."
}

// Each pattern that she has put all on one side of a line, and in which bins.
fn one_sided_patterns(line: Line, spots: Sides, patches: Sides) -> Text {
  [("spotted orange", spots), ("orange with one patch", patches)]
    .filter(((_, sides)) => not sides.is_crossed())
    .map(((pattern, sides)) => "every {pattern} in {bins_used(line, sides)}")
    .join(", and ")
}

fn bins_used(line: Line, sides: Sides) -> Text {
  Grade.all.filter(bin => line.keeps(bin) == (sides.kept > 0)).map(bin => bin.label).join(" or ")
}

// A wobble is a ratio, so it's given as the amounts that it spans at one of her lines. If neither
// has a figure, the export limit stands in.
pub fn wobble_sentence(found: Assessment) -> Text {
  wobble = found.wobble
    else return "This waits until you've judged both sides of a line, and have kept one orange there and sent one down."
  report = [found.export, found.local].first_where(it => it.figure() is not none) else found.export
  (middle, opening) = match report.figure() {
    some(own) =>
      (own.best, "Around your {report.line.name} line of {percent(own.best)}, your calls")
    none =>
      (report.limit, "If your line were at the limit of {percent(report.limit)}, your calls would")
  }

  doubt = if wobble.verdict == :unclear { " It takes more oranges to tell." } else { "" }
  "{opening} waver from about {span(middle, wobble.estimate.best)} {measure(found.evidence.defect)}. "
    + "Steady is {span(middle, assessment.widest_steady_wobble)}, or narrower.{doubt}"
}

// The ends are rounded outward, so that a small line's don't meet. One that's too far out to
// measure is left open.
fn span(middle: Int, wobble: Int) -> Text {
  (low, high) = (100 * middle / (100 + wobble), (middle * (100 + wobble)).ceil_div(100))
  "{percent(low)} to {if high > max_amount { "over " } else { "" }}{percent(min(high, max_amount))}"
}

pub fn scatter_sentence(finding: Scatter?) -> Text {
  found =
    finding else return "This waits until you've judged spots and patches on both sides of a line."
  place = if found.only_at is some(line) { " at the {line.name} line" } else { "" }
  versus = "in spots than in one patch{place}. The lines shown are between the two."
  too_far = "in spots than in one patch{place}, but the difference is too far out to measure."
  match found.verdict {
    :lenient if not found.has_figure => "You allow more {too_far}"
    :strict if not found.has_figure => "You allow less {too_far}"
    :lenient => "You allow about {found.estimate.best - 100}% more {versus}"
    :strict => "You allow about {100 - found.estimate.best}% less {versus}"
    :on_the_line => "You allow about as much in spots as in one patch."
    :unclear => "So far, any difference between spots and one patch could be chance."
  }
}

// What a result says when its findings call for no advice.
pub fn no_advice_sentence(exam: Exam) -> Text {
  if exam.is_passed() { return "This test's findings call for no advice." }
  sooner = if exam.too_slow() > 0 {
    " Answer sooner too, since an orange that goes by isn't right."
  } else {
    ""
  }

  "This test points to no single fault, so drill more before you take another.{sooner}"
}

pub fn percent(tenths: Int) -> Text { "{tenths / 10}.{tenths % 10}%" }

pub table measure(defect: Defect) -> Str {
  :scar  => "of the peel scarred"
  :green => "of the peel green"
  :shape => "out of round"
}

// A defect's name in the middle of a sentence.
pub fn noun(defect: Defect) -> Text { defect.label.lower_ascii() }

pub fn drift_sentence(drift: Drift) -> Text {
  (latest, limit) =
    ("Of your last {drift.out_of} with {kind(drift.defect)}", "{drift.line.name} limit")
  match drift.direction {
    :strict => "{latest}, you sent down {drift.misses} that were within the {limit}."
    :lenient => "{latest}, you let through {drift.misses} that were over the {limit}."
  }
}

table kind(defect: Defect) -> Str {
  :scar  => "scars"
  :green => "green patches"
  :shape => "an odd shape"
}

pub fn standing_label(found: Standing) -> Verdict {
  claim (result.label == "Not tested") == (found == :not_tested)
  claim (result.label == "Not passed") == (found == :not_passed)
  claim (result.label == "Signed off") == (found == :signed_off)
  claim (result.label == "Retest due") == (found is :retest_due(_))

  match found {
    :not_tested => Verdict { label: "Not tested", tone: :waiting }
    :not_passed => Verdict { label: "Not passed", tone: :failed }
    :signed_off => Verdict { label: "Signed off", tone: :good }
    :retest_due(_) => Verdict { label: "Retest due", tone: :leaning }
  }
}

pub fn reason_sentence(reason: Difference) -> Text {
  match reason {
    :limit(defect, line, was, now) =>
      "The {line.name} limit for {noun(defect)} has gone from {percent(was)} to {percent(now)}."
    :pace(was, now) => "The pace has gone from {was} to {now} seconds."
    :pass_mark(was, now) =>
      "The pass mark has gone from {was}% to {now}%, which that test doesn't reach."
  }
}

// A setting that saving would change.
pub fn unsaved_setting(difference: Difference) -> Text {
  match difference {
    :limit(defect, line, was, now) =>
      "The {line.name} limit for {noun(defect)}, from {percent(was)} to {percent(now)}"
    :pace(was, now) => "The pace, from {was} s to {now} s"
    :pass_mark(was, now) => "The pass mark, from {was}% to {now}%"
  }
}
