// When she drifts, the belt stops and shows her where the limit really is.
import browser
import ../bench
import ../coach
import ../rules/drift { Drift }
import ../scrolling { go_to_top }
import ../words
import ./specimen { PatternSwitch, Specimen }

pub view References(drift: Drift) {
  // They start out with the pattern of the orange that she has just missed.
  var is_scattered = bench.sorter.history.last()?.fruit.is_scattered else false
  live shown = drift.references(bench.limits, @is_scattered)

  <section class="references dark" aria-label="Reference oranges">
    <header role="status">
      <h2>"You're drifting {drift.direction.name} on {words.noun(drift.defect)}"</h2>
      <p>"{words.drift_sentence(drift)} Here's where that line really is."</p>
    </header>
    <div class="specimens">
      for (title, fruit) in [
        ("Within", @shown.within),
        ("At the limit", @shown.at_limit),
        ("Over", @shown.over),
      ]
          key title {
        grade = bench.limits.grade(fruit)
        <Specimen fruit={fruit} defect={drift.defect} title={title} size={320}>
          <span class="grade grade-{grade.name}">{grade.label}</span>
        </Specimen>
      }
    </div>
    <footer>
      if drift.defect.can_scatter { <PatternSwitch is_scattered={edit @is_scattered}/> }
      // With `autofocus`, a phone would scroll past the heading to reach it.
      <button
        class="primary"
        on.mount={element.focus(prevent_scroll: true)}
        on.click={if coach.leave_references(event.time_stamp) { go_to_top() }}
      >
        "Back to the belt"
      </button>
    </footer>
  </section>
}
