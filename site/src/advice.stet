// Turns findings into things to work on. A leaning and a wobble call for different cures.
import ./rules/assessment { Assessment, LineReport }
import ./rules/grading { Defect, Line }
import ./words { Tone, noun }

pub data Advice { key title: Text, cure: Text, tone: Tone }

pub fn advise(found: Assessment) -> List<Advice> {
  // There's one piece of advice for each fault that was found, and no other.
  spec faults = [found.export.cutoff?.verdict, found.local.cutoff?.verdict, found.scatter?.verdict]
  claim result.count(it => it.tone == :leaning)
    == faults.count(it => it == :strict or it == :lenient)
  claim result.count(it => it.tone != :leaning)
    == if found.wobble?.verdict == :inconsistent { 1 } else { 0 }

  defect = found.evidence.defect
  var advice = Line.all.filter_map(line => on_leaning(defect, found.at(line)))
  if found.wobble?.verdict == :inconsistent {
    advice.push(Advice {
      title: "Inconsistent on {noun(defect)}",
      cure: "Similar oranges go in different bins, and moving your line won't mend that. Slow down, and see every side.",
      tone: :wobbling,
    })
  }

  if on_spots(found) is some(cure) {
    advice.push(Advice { title: "Fooled by scattered {noun(defect)}", cure, tone: :leaning })
  }

  advice
}

fn on_leaning(defect: Defect, report: LineReport) -> Advice? {
  cutoff = try report.cutoff
  (better, worse) = (report.line.better.label, report.line.worse.label)
  (fault, cure) = match cutoff.verdict {
    :strict =>
      ("strict", "Fruit that's fit for {better} is going to {worse}. Let a little more through.")
    :lenient =>
      ("lenient", "Fruit that belongs in {worse} is passing as {better}. Draw the line sooner.")
    :on_the_line | :unclear => return none
  }

  Advice {
    title: "Too {fault} on {noun(defect)}, at the {report.line.name} line",
    cure,
    tone: :leaning,
  }
}

fn on_spots(found: Assessment) -> Str? {
  match (try found.scatter).verdict {
    :lenient => "Spots add up to more than they seem. Picture them pushed together into one patch."
    :strict => "Spots cover less than they seem to. Go by their area, and not by their number."
    :on_the_line | :unclear => none
  }
}
