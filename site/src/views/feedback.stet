// The truth about the orange that she has just graded.
import icons { Icon }
import ../bench
import ../rules/evidence { Judgement }
import ../rules/grading { Defect, Limits }
import ../words { noun, percent }
import ./orange { Orange }

pub view Feedback(judgement: Judgement) {
  (fruit, limits, truth) = (judgement.fruit, judgement.limits, judgement.true_grade())

  <section class="panel feedback" aria-label="The last orange">
    <header>
      <div class="thumbnail"><Orange fruit={fruit} size={160} label="The last orange"/></div>
      <div role="status">
        if judgement.is_right() {
          <h2><Icon name={icons.check} class="success"/>"Right: {truth.label}"</h2>
        } else {
          <h2>
            <Icon name={icons.x} class="danger"/>"{truth.label}, not {judgement.chosen.label}"
          </h2>
        }
        <p class="muted">{what_it_counts_for(judgement, bench.limits)}</p>
      </div>
    </header>
    <ul>
      for defect in Defect.all {
        grade = limits.grade_by(defect, fruit)
        <li class.faint={not limits.shows(defect, fruit)}>
          <span>{defect.label}</span>
          <Meter amount={fruit.amount(defect)} allowance={limits.allowance(defect)}/>
          <span class="number">{percent(fruit.amount(defect))}</span>
          <span class="grade grade-{grade.name}">{grade.label}</span>
        </li>
      }
    </ul>
  </section>
}

fn what_it_counts_for(judgement: Judgement, now: Limits) -> Text {
  match judgement.use_under(now) {
    :counts(defect) => "It counts toward your lines for {noun(defect)}."
    :outdated(defect) =>
      "The limits for {noun(defect)} have changed since, so it doesn't move your lines."
    :practice if Defect.all.any(defect => judgement.limits.shows(defect, judgement.fruit)) =>
      "The worst of its defects decides. It's only practice, and doesn't move your lines."
    :practice => "It has no defect to speak of, so it doesn't move your lines."
  }
}

// A bar with a band for each grade, and a needle at the amount.
view Meter(amount: Int, allowance: grading.Allowance) {
  full = F64(allowance.local) * 1.6
  (export, local) = (100.0 * F64(allowance.export) / full, 100.0 * F64(allowance.local) / full)

  <div class="meter" aria-hidden="true">
    <i class="grade-export" style.width="{export}%"></i>
    <i class="grade-local" style.width="{local - export}%"></i>
    <i class="grade-juice" style.width="{100.0 - local}%"></i>
    <b style.left="{min(100.0, 100.0 * F64(amount) / full)}%"></b>
  </div>
}
