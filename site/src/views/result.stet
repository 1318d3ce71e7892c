// The result of one test. Its scores and findings are drawn from that test alone, so they always
// read the same. What it says of the sorter is as of now.
import locale
import ../advice { advise }
import ../bench
import ../rules/exam { Exam, Score }
import ../rules/grading { Defect }
import ../rules/sheet { Attempt, Sheet }
import ../words { no_advice_sentence, noun, percent }
import ./findings { Findings }
import ./orange_table { Given, OrangeTable, Row }
import ./overview { AdviceList }
import ./standing_line { StandingLine }

// It stays the entrant's, whoever has the belt by now.
pub view ExamResult(attempt: Attempt, on.close) {
  live sheet = Sheet(attempt, bench.crew)
  live exam = attempt.exam()
  live assessments = @exam.assessments()
  live all_advice = @assessments.flat_map(found => advise(found))

  <article class="screen result">
    <header>
      <div>
        <h2 tabindex="-1" autofocus>"Test result for {@sheet.name}"</h2>
        <p class="date">
          if @sheet.number is some(number) { <strong>"Test {number}"</strong>" · " }
          <span>"Finished on {locale.date(@exam.finished_on)}"</span>
        </p>
      </div>
      <div class="row buttons">
        <button on.click={on.close()}>"Close the result"</button>
        <button class="primary" on.click={Window.print()}>"Print"</button>
      </div>
    </header>
    if not @sheet.is_saved {
      <p class="alert warning" role="alert">
        "This result isn't saved, since {@sheet.name} has been removed or started over."
      </p>
    }
    if @sheet.results.finished > 0 {
      <div class="present">
        <span>"Standing now:"</span><StandingLine results={@sheet.results}/>
      </div>
    } else {
      <p>"{@sheet.name} isn't signed off."</p>
    }
    if @sheet.has_later_test {
      <p class="alert warning" role="status">
        "{@sheet.name} has finished a later test, so this result isn't for signing."
      </p>
    }
    <Scores exam={@exam}/>
    <section class="panel to-work-on">
      <h2>"What to work on"</h2>
      if @all_advice.is_empty() {
        <p>{no_advice_sentence(@exam)}</p>
      } else {
        <AdviceList all_advice={@all_advice}/>
      }
    </section>
    <NotRight exam={@exam}/>
    for found in @assessments key found.evidence.defect { <Findings found={found} outdated={0}/> }
    if @sheet.has_line_to_sign() { <p class="signature">"Supervisor's signature"</p> }
  </article>
}

fn title(score: Score) -> Str { score.defect.map(it => it.label) else "Total" }

view Scores(exam: Exam) {
  (settings, scores) = (exam.settings, exam.scores())
  short = scores.filter(it => not it.reaches(settings.pass_mark)).map(it => title(it))
  limits = Defect.all.map(defect => {
    allowance = settings.limits.allowance(defect)
    "{noun(defect)} {percent(allowance.export)} and {percent(allowance.local)}"
  })

  <section class="panel scores">
    <p class="outcome">
      if exam.is_passed() {
        <strong class="success">"Passed."</strong>" Every score reaches the mark."
      } else {
        <strong class="danger">"Failed."</strong>
        " Short of the mark: {short.join(", ").lower_ascii()}."
      }
    </p>
    <dl class="figures">
      for score in scores key title(score) {
        <div>
          <dt>{title(score)}</dt>
          <dd class.danger={not score.reaches(settings.pass_mark)}>
            "{score.right} " <small>"of {score.out_of}"</small>
          </dd>
        </div>
      }
      <div><dt>"Too slow"</dt><dd>"{exam.too_slow()}"</dd></div>
    </dl>
    <p class="muted settings">
      "The pace was {settings.pace} s an orange, and the pass mark {settings.pass_mark}%. "
      "The export and local limits were: {limits.join(", ")}."
    </p>
  </section>
}

view NotRight(exam: Exam) {
  live rows = exam.not_right().map(it => Row(Given {
    number: it.place,
    fruit: it.fruit,
    truth: exam.settings.limits.grade(it.fruit),
    chosen: it.chosen,
  }))

  if @rows.is_empty() { return }
  <OrangeTable class="not-right" title="The oranges that you didn't get right" rows={@rows}/>
}
