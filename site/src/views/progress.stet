// What's known so far about her eye for each defect, beside the belt.
import ../bench
import ../coach
import ../rules/grading { Line }
import ../words
import ./tag { Tag }

pub view Progress() {
  <section class="panel progress">
    <h2>"Your eye so far"</h2>
    for assessment in coach.assessments key assessment.evidence.defect {
      <div class="defect">
        <h3>{assessment.evidence.defect.label}</h3>
        <dl>
          for line in Line.all {
            <div>
              <dt>"{line.better.label} line"</dt>
              <dd><Tag verdict={words.leaning(assessment.at(line))}/></dd>
            </div>
          }
          <div>
            <dt>"Steadiness"</dt>
            <dd><Tag verdict={words.steadiness(assessment.wobble)}/></dd>
          </div>
          if assessment.evidence.defect.can_scatter {
            <div class="spots">
              <dt>"Scattered spots"</dt>
              <dd><Tag verdict={words.scatter(assessment.scatter)}/></dd>
            </div>
          }
        </dl>
      </div>
    }
    <p class="muted">
      "Expect some misses. The belt brings the oranges that you find hardest to call."
    </p>
  </section>
}
