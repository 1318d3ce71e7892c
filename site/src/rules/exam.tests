import random
import ../advice { advise }
import ../words
import ./candidates { Candidate }
import ./grading { Line }
import ./settings { usual_settings }

fn outcome(candidate: Candidate, pass_mark: PassMark) -> Text {
  exam = candidate.sit(settings: Settings { ..usual_settings, pass_mark })
  scores = exam.scores().map(it => "{it.right}{if it.reaches(pass_mark) { "" } else { " short" }}")
  "{scores.join(", ")}: {if exam.is_passed() { "passed" } else { "failed" }}, {exam.too_slow()} slow"
}

test outcome {
  :right, 80           => "78, 24, 24, 24: passed, 0 slow"
  :right, 100          => "78, 24, 24, 24: passed, 0 slow"
  :strict_on_four, 80  => "74, 20, 24, 24: passed, 0 slow"
  :strict_on_five, 80  => "73, 19 short, 24, 24: failed, 0 slow"
  :strict_on_five, 75  => "73, 19, 24, 24: passed, 0 slow"
  :low_on_mixed, 80    => "72, 24, 24, 24: passed, 0 slow"
  :low_on_eighteen, 80 => "60 short, 20, 20, 20: failed, 0 slow"
  :all_in_local, 80    => "39 short, 12 short, 12 short, 12 short: failed, 0 slow"
  :all_in_local, 50    => "39, 12, 12, 12: passed, 0 slow"
  :slow_on_four, 80    => "74, 20, 24, 24: passed, 4 slow"
  :asleep, 50          => "0 short, 0 short, 0 short, 0 short: failed, 78 slow"
}

// Each defect's two lines, its steadiness and any verdict on spots.
fn verdicts(exam: Exam) -> List<Text> {
  exam.assessments().map(found => {
    var all = Line.all.map(line => words.leaning(found.at(line))) + [words.steadiness(found.wobble)]
    if found.evidence.defect.can_scatter { all.push(words.scatter(found.scatter)) }
    all.map(it => it.label).join(", ")
  })
}

fn advice(exam: Exam) -> List<Text> {
  exam.assessments().flat_map(found => advise(found)).map(it => it.title)
}

test "someone who is right on each defect's own is cleared, in any order" (seed: u32) {
  exam = each(Candidate.right, Candidate.low_on_mixed).sit(seed: seed)
  expect verdicts(exam) == [
    "On the line, On the line, Steady, Not fooled",
    "On the line, On the line, Steady, Not fooled",
    "On the line, On the line, Steady",
  ]
  expect advice(exam).is_empty()
}

test "someone who passes can still be too strict" (seed: u32) {
  exam = Candidate.strict_on_four.sit(seed: seed)
  expect verdicts(exam)[0].starts_with("Too strict, Too strict")
  expect advice(exam)
    == ["Too strict on scars, at the export line", "Too strict on scars, at the local line"]
}

test "someone who puts everything in Local is wrong at every line, with no figures" {
  exam = Candidate.all_in_local.sit()
  expect verdicts(exam).all(it => it.starts_with("Too strict, Too lenient"))
  expect exam.assessments().all(found => Line.all.all(line => found.at(line).figure() is none))
}

test "no finding uses an orange that went by" {
  exam = Candidate.slow_on_four.sit()
  expect exam.assessments().map(it => it.evidence.judgements.size) == [20, 24, 24]
  expect verdicts(exam)[0].starts_with("Too early, On the line")
  expect exam.not_right().map(it => it.fruit.scar).sorted() == [23, 23, 26, 26]
  expect verdicts(Candidate.asleep.sit()).join(", ") == List.filled(11, "Too early").join(", ")
}

test "any answers are scored as a plain count does" (settings: Settings, seed: u32, slips: u64) {
  // She's right, but for a drawn share of answers that are any bin or none.
  var rng = random.new(slips), answers = List<Grade?>(), right = [0; 4]
  chance = 0.6 * rng.float()
  for fruit in paper(settings.limits, seed) {
    truth = settings.limits.grade(fruit)
    chosen = if rng.chance(chance) { Grade.all.get(rng.below(4)) } else { some(truth) }
    answers.push(chosen)
    if chosen != truth { continue }
    right[0] += 1
    if fruit.green + fruit.shape == 0 { right[1] += 1 }
    if fruit.scar + fruit.shape == 0 { right[2] += 1 }
    if fruit.scar + fruit.green == 0 { right[3] += 1 }
  }

  exam = Exam { ..Candidate.right.sit(settings: settings, seed: seed), answers }
  expect exam.scores().map(it => Int(it.right)) == right and exam.not_right().size == 78 - right[0]
  (of_all, of_own) =
    ((settings.pass_mark * 78).ceil_div(100), (settings.pass_mark * 24).ceil_div(100))
  expect exam.is_passed() == (right[0] >= of_all and right[1..].all(it => it >= of_own))
}
