// The result of one test. It's drawn from that test alone, so it always reads the same.
import locale
import ../rules/exam { Exam, Score }
import ../rules/grading { Defect }
import ../words { noun, percent }

// `children` go under the heading.
pub view ExamResult(name: Str, exam: Exam, children: view() = view() {}, on.close) {
  <article class="screen result">
    <header>
      <div>
        <h2 tabindex="-1" autofocus>"Test result for {name}"</h2>
        <p class="date">"Finished on {locale.date(exam.finished_on)}"</p>
      </div>
      <div class="row buttons">
        <button on.click={on.close()}>"Close the result"</button>
      </div>
    </header>
    children()
    <Scores exam={exam}/>
  </article>
}

fn title(score: Score) -> Str { score.defect.map(it => it.label) else "Total" }

view Scores(exam: Exam) {
  (settings, scores) = (exam.settings, exam.scores())
  short = scores.filter(it => not it.reaches(settings.pass_mark)).map(it => title(it))
  limits = Defect.all.map(defect => {
    allowance = settings.limits.allowance(defect)
    "{noun(defect)} {percent(allowance.export)} and {percent(allowance.local)}"
  })

  <section class="panel scores">
    <p class="outcome">
      if exam.is_passed() {
        <strong class="success">"Passed."</strong>" Every score reaches the mark."
      } else {
        <strong class="danger">"Failed."</strong>" Short of the mark: {short.join(", ").lower_ascii()}."
      }
    </p>
    <dl>
      for score in scores key title(score) {
        <div>
          <dt>{title(score)}</dt>
          <dd class.danger={not score.reaches(settings.pass_mark)}>
            "{score.right} " <small>"of {score.out_of}"</small>
          </dd>
        </div>
      }
      <div><dt>"Too slow"</dt><dd>"{exam.too_slow()}"</dd></div>
    </dl>
    <p class="muted settings">
      "The pace was {settings.pace} s an orange, and the pass mark {settings.pass_mark}%. "
      "The export and local limits were: {limits.join(", ")}."
    </p>
  </section>
}
