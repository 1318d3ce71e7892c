// Whether a sorter is ready for the line. It's never saved, so it follows the present settings.
import ./exam { Exam }
import ./results { Numbered, Results }
import ./settings { Difference, Settings, differences }

// A reason for a retest is a change since her test, which that test doesn't meet.
pub type Standing = not_tested | not_passed | signed_off | retest_due(List<Difference>)

pub fn standing(results: Results, now: Settings) -> Standing {
  claim (result == :not_tested) == (results.finished == 0)
  claim if results.latest is some(latest) {
    passed = latest.has_share_right(latest.settings.pass_mark)
    (result == :not_passed) == not passed
      and (result == :signed_off)
        == (passed
          and latest.settings.limits == now.limits
          and latest.settings.pace <= now.pace
          and latest.has_share_right(now.pass_mark))
  }

  // A retest comes with every reason for it, and with no other.
  claim if result is :retest_due(reasons) {
    not reasons.is_empty()
      and results.latest is some(latest)
      and every reason: Difference { reasons.has(reason) == is_true_of(reason, latest, now) }
  }

  // Whatever she was tested under, nobody is signed off on answers that would fail today.
  claim if result == :signed_off {
    results.latest is some(latest)
      and Exam { ..latest, settings: now }.has_share_right(now.pass_mark)
  }

  exam = results.latest else return :not_tested
  if not exam.is_passed() { return :not_passed }
  found = reasons_to_retest(exam, now)
  if found.is_empty() { :signed_off } else { :retest_due(found) }
}

// Nobody gains or loses her sign-off by deleting a test, even her latest.
pub proof fn outlasts_deletion(before: Results, after: Results, named: Numbered, now: Settings) {
  require after.follows_deletion(before, named)
  claim standing(after, now) == standing(before, now)
}

spec fn is_true_of(reason: Difference, exam: Exam, present: Settings) -> Bool {
  then = exam.settings
  match reason {
    :limit(defect, line, was, now) =>
      was == then.limits.at(defect, line) and now == present.limits.at(defect, line) and was != now
    :pace(was, now) => was == then.pace and now == present.pace and now < was
    :pass_mark(was, now) =>
      was == then.pass_mark and now == present.pass_mark and not exam.has_share_right(now)
  }
}

fn reasons_to_retest(exam: Exam, now: Settings) -> List<Difference> {
  proved require exam.has_share_right(exam.settings.pass_mark)
  claim every reason: Difference { result.has(reason) == is_true_of(reason, exam, now) }

  differences(exam.settings, now).filter(difference => match difference {
    :limit(_, _, _, _) => true
    :pace(from, to) => to < from
    :pass_mark(_, to) => not exam.reaches(to)
  })
}
