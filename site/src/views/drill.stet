// The screen where she grades.
import ../bench
import ../coach
import ../rules/grading { Defect }
import ../screens
import ../words { percent }
import ./belt { DrillBelt }
import ./feedback { Feedback }
import ./progress { Progress }
import ./references { References }

pub view Drill() {
  <div class="drill">
    if coach.drift is some(drift) { <References drift={drift}/> } else { <DrillBelt/> }
    <aside>
      if bench.sorter.history.last() is some(judgement) {
        <Feedback judgement={judgement}/>
        <Progress/>
      } else {
        <Welcome/>
      }
    </aside>
  </div>
}

view Welcome() {
  <section class="panel welcome">
    <h2>"Where do you draw the line?"</h2>
    <p>
      "Look the orange over for scars, green patches and an odd shape, and put it in a bin. "
      <strong>"Its worst defect sets its grade."</strong>
    </p>
    <Allowances/>
    <button class="primary" on.click={screens.show(:limits)}>
      "See what those limits look like"
    </button>
    <p>
      "After three crates or so, the drill can start to tell where your own lines are, and whether "
      "your misses come from being too strict, too lenient or just inconsistent."
    </p>
  </section>
}

pub view Allowances() {
  <ul class="allowances">
    for defect in Defect.all {
      allowance = bench.limits.allowance(defect)
      <li>
        <strong>{defect.label}</strong>
        <span>
          <span class="grade grade-export">"Export"</span>" to {percent(allowance.export)}"
        </span>
        <span>
          <span class="grade grade-local">"Local"</span>" to {percent(allowance.local)}"
        </span>
      </li>
    }
  </ul>
}
