// Turns findings into things to work on. A leaning and a wobble call for different cures.
import ./rules/assessment { Assessment, Leaning, LineReport, assess, tolerance }
import ./rules/drift { find_drift }
import ./rules/evidence { Evidence, Judgement }
import ./rules/grading { Defect, Limits, Line }
import ./words { Tone, noun }

pub data Advice { key title: Text, cure: Text, tone: Tone }

pub fn advise(found: Assessment) -> List<Advice> {
  // There's one piece of advice for each fault that was found, and no other.
  spec is_fooled = found.scatter?.verdict == :strict or found.scatter?.verdict == :lenient
  spec faults = [
    should_move(found.export, is_fooled),
    should_move(found.local, is_fooled),
    is_fooled,
  ]
  claim result.count(it => it.tone == :leaning) == faults.count(it => it)
  claim result.count(it => it.tone != :leaning)
    == if found.wobble?.verdict == :inconsistent { 1 } else { 0 }

  defect = found.evidence.defect
  var advice = Line.all.filter_map(line => on_leaning(found, line))
  if found.wobble?.verdict == :inconsistent {
    advice.push(Advice {
      title: "Inconsistent on {noun(defect)}",
      cure: "Similar oranges go in different bins, and moving your line won't mend that. Slow down, and see every side.",
      tone: :wobbling,
    })
  }

  if on_spots(found) is some(cure) {
    advice.push(Advice { title: "Fooled by scattered {noun(defect)}", cure, tone: :leaning })
  }

  advice
}

// Someone who graded every orange rightly, by the limits of the time, is never told of a fault or a
// drift, whatever the limits are now.
pub proof fn never_blames_the_faultless(history: [Judgement], now: Limits, defect: Defect) {
  require history.all(it => it.chosen == it.limits.grade(it.fruit))

  claim if assess(history, now, defect) returns found {
    found.wobble?.verdict != :inconsistent
      and advise(found).is_empty()
      and every verdict in [
        found.export.cutoff?.verdict,
        found.local.cutoff?.verdict,
        found.scatter?.verdict,
      ] {
        verdict != :strict and verdict != :lenient
      }
  }

  claim find_drift(history, now) is none

  prove Evidence(history, now, defect).judgements.all(it => it.chosen == it.limits.grade(it.fruit))

  if assess(history, now, defect) returns _ {
    assessment.spares_the_faultless(history, now, defect)
  }
}

// If spots fool her, a leaning is only a fault of its own when her lines for spots and for patches
// are both at least 10% off the limit on that side.
spec fn should_move(report: LineReport, is_fooled: Bool) -> Bool {
  (spots, patches, limit) = (100.0 * report.in_spots, 100.0 * report.in_patches, F64(report.limit))
  match report.cutoff?.verdict {
    some(:strict) => not is_fooled or (spots <= 90.0 * limit and patches <= 90.0 * limit)
    some(:lenient) => not is_fooled or (spots >= 110.0 * limit and patches >= 110.0 * limit)
    else => false
  }
}

fn on_leaning(found: Assessment, line: Line) -> Advice? {
  report = found.at(line)
  cutoff = try report.cutoff

  // Moving a line that's only off in one pattern would spoil her eye for the other.
  if found.is_fooled() and not is_off_in_both_patterns(report, cutoff.verdict) { return none }
  (better, worse) = (line.better.label, line.worse.label)
  (fault, cure) = match cutoff.verdict {
    :strict => (
      "strict",
      "Fruit that's fit for {better} is going to {worse}. Let it through, right up to the limit.",
    )
    :lenient =>
      ("lenient", "Fruit that belongs in {worse} is passing as {better}. Draw the line sooner.")
    :on_the_line | :unclear => return none
  }

  Advice {
    title: "Too {fault} on {noun(found.evidence.defect)}, at the {line.name} line",
    cure,
    tone: :leaning,
  }
}

fn is_off_in_both_patterns(report: LineReport, side: Leaning) -> Bool {
  limit = F64(report.limit)
  [report.in_spots, report.in_patches].all(own => match side {
    :strict => 100.0 * own <= F64(100 - tolerance) * limit
    :lenient => 100.0 * own >= F64(100 + tolerance) * limit
    :on_the_line | :unclear => false
  })
}

fn on_spots(found: Assessment) -> Str? {
  match (try found.scatter).verdict {
    :lenient => "Spots add up to more than they seem. Picture them pushed together into one patch."
    :strict => "Spots cover less than they seem to. Go by their area, and not by their number."
    :on_the_line | :unclear => none
  }
}
