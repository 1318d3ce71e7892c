import ./candidates { Candidate }
import ./grading { Allowance, Limit, Limits, usual_limits }
import ./settings { Pace, PassMark, usual_settings }

// She took these tests in turn, under the usual settings.
fn after(candidates: [Candidate], pace: Pace, pass_mark: PassMark) -> Standing {
  var results = Results()
  for candidate in candidates { results.add(candidate.sit()) }

  standing(results, Settings { limits: usual_limits, pace, pass_mark })
}

test after {
  [], 8, 80                                 => :not_tested
  [:strict_on_four], 8, 80                  => :signed_off
  [:strict_on_four], 7, 80                  => :retest_due([:pace(8, 7)])
  [:strict_on_four], 8, 85                  => :retest_due([:pass_mark(80, 85)])
  [:strict_on_four], 3, 100                 => :retest_due([:pace(8, 3), :pass_mark(80, 100)])
  [:strict_on_four], 10, 70                 => :signed_off
  [:right], 8, 100                          => :signed_off
  [:strict_on_four, :strict_on_five], 8, 80 => :not_passed
  [:strict_on_four, :strict_on_five], 8, 75 => :not_passed
  [:asleep], 3, 100                         => :not_passed
  [:asleep, :right], 8, 80                  => :signed_off
}

test "a limit that's moved either way makes a retest due" {
  local: Limit = each(170, 200)
  limits = Limits { ..usual_limits, green: Allowance { export: 60, local } }
  var results = Results()
  results.add(Candidate.right.sit())
  expect standing(results, Settings { ..usual_settings, limits })
    == :retest_due([:limit(:green, :local, 180, local)])
}

test "her latest test is the last that she finished, even if the device's clock was put back" {
  var results = Results()
  results.add(Candidate.right.sit(day: 31))
  results.add(Candidate.asleep.sit(day: 1))
  expect standing(results, usual_settings) == :not_passed
}

test "deleting her latest test doesn't bring back the standing that she had before it" {
  (earlier, latest, expected) = each(
    (Candidate.right, Candidate.asleep, Standing.not_passed),
    (Candidate.asleep, Candidate.right, Standing.signed_off),
  )
  var results = Results()
  for candidate in [earlier, latest] { results.add(candidate.sit()) }

  for named in results.kept.reversed() {
    results.delete(named)
    expect standing(results, usual_settings) == expected
  }

  expect results.kept.is_empty()
}
