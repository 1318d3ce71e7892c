// How figures and findings are put into words.
import ./rules/grading { Defect }

pub fn percent(tenths: Int) -> Text { "{tenths / 10}.{tenths % 10}%" }

pub table measure(defect: Defect) -> Str {
  :scar  => "of the peel scarred"
  :green => "of the peel green"
  :shape => "out of round"
}

// A defect's name in the middle of a sentence.
pub fn noun(defect: Defect) -> Text { defect.label.lower_ascii() }

test percent {
  0   => "0.0%"
  7   => "0.7%"
  240 => "24.0%"
}
