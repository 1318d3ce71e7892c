// How figures and findings are put into words.
import ./rules/assessment { Finding, LineReport, Steadiness }
import ./rules/drift { Drift }
import ./rules/grading { Defect }

pub type Tone = waiting | unsure | good | leaning | wobbling

pub data Verdict { label: Text, tone: Tone }

const too_early = Verdict { label: "Too early", tone: :waiting }
const not_sure = Verdict { label: "Not sure yet", tone: :unsure }

pub fn leaning(report: LineReport) -> Verdict {
  claim (result.tone == :waiting) == (report.cutoff is none)

  found = report.cutoff else return too_early
  match found.verdict {
    :strict => Verdict { label: "Too strict", tone: :leaning }
    :lenient => Verdict { label: "Too lenient", tone: :leaning }
    :on_the_line => Verdict { label: "On the line", tone: :good }
    :unclear => not_sure
  }
}

pub fn steadiness(wobble: Finding<Steadiness>?) -> Verdict {
  found = wobble else return too_early
  match found.verdict {
    :steady => Verdict { label: "Steady", tone: :good }
    :inconsistent => Verdict { label: "Inconsistent", tone: :wobbling }
    :unclear => not_sure
  }
}

pub fn percent(tenths: Int) -> Text { "{tenths / 10}.{tenths % 10}%" }

pub table measure(defect: Defect) -> Str {
  :scar  => "of the peel scarred"
  :green => "of the peel green"
  :shape => "out of round"
}

// A defect's name in the middle of a sentence.
pub fn noun(defect: Defect) -> Text { defect.label.lower_ascii() }

pub fn drift_sentence(drift: Drift) -> Text {
  (latest, limit) =
    ("Of your last {drift.out_of} with {kind(drift.defect)}", "{drift.line.name} limit")
  match drift.direction {
    :strict => "{latest}, you sent down {drift.misses} that were within the {limit}."
    :lenient => "{latest}, you let through {drift.misses} that were over the {limit}."
  }
}

table kind(defect: Defect) -> Str {
  :scar  => "scars"
  :green => "green patches"
  :shape => "an odd shape"
}

test percent {
  0   => "0.0%"
  7   => "0.7%"
  240 => "24.0%"
}
