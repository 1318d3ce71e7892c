// What the drill has found out about a sorter.
import ../bench
import ../rules/assessment { assess }
import ../rules/grading { Defect, Limits, usual_limits }
import ../rules/pretend { example_sorter }
import ../rules/sheet { Attempt, Entrant }
import ../rules/sorter { Sorter, count_right, crate_size }
import ../screens
import ./findings { Findings }
import ./kept { KeptExams }
import ./log { Log }
import ./overview { Overview }
import ./result { ExamResult }
import ./standing_line { StandingLine }

pub view ReportScreen() {
  if screens.open_exam is some(kept) {
    attempt = Attempt { entrant: Entrant(screens.reported), filing: :kept(kept) }
    <ExamResult attempt={attempt} on.close={screens.close_exam()}/>
  } else {
    <Summary/>
  }
}

view Summary() {
  live results = screens.reported.results

  <div class="screen">
    <header>
      <div>
        if screens.shows_example {
          <h2>"An example report"</h2>
          <p>
            "This pretend sorter was given some bad habits, and the drill was left to find them."
          </p>
        } else {
          <h2>"Report for {screens.reported.name}"</h2>
          <StandingLine results={@results}/>
          if @results.has_lost(@results.finished) {
            <p>"Your latest test was deleted, but your standing still goes by it."</p>
          }
          <p>
            "Where you draw each line, and how steadily. It follows your latest oranges as you learn."
          </p>
          if screens.reported.id != bench.sorter.id {
            <p>"{bench.sorter.name} is still at the belt."</p>
          }
        }
      </div>
      <button on.click={screens.toggle_example()}>
        if screens.shows_example { "Back to my report" } else { "See an example" }
      </button>
    </header>
    if not @results.kept.is_empty() and not screens.shows_example {
      <KeptExams person={screens.reported} on.open={screens.show_exam(value)}/>
    }
    if screens.shows_example {
      <Report person={example_sorter(usual_limits)} limits={usual_limits}/>
    } else if screens.reported.graded == 0 {
      <div class="panel nothing">
        if @results.finished > 0 {
          <p>"You haven't drilled yet, so there's nothing more to report."</p>
        } else {
          <p>"You haven't graded any oranges yet, so there's nothing to report."</p>
        }
        <button class="primary" on.click={screens.start_drill(screens.reported.id)}>
          "Go to the belt"
        </button>
      </div>
    } else {
      <Report person={screens.reported} limits={bench.limits}/>
    }
  </div>
}

view Report(person: Sorter, limits: Limits) {
  live assessments = Defect.all.map(defect => assess(person.history, limits, defect))
  latest = person.latest(crate_size)

  <dl class="figures">
    <div><dt>"Oranges graded"</dt><dd>{person.graded.with_commas()}</dd></div>
    <div><dt>"Right, of the last {latest.size}"</dt><dd>"{count_right(latest)}"</dd></div>
    if person.usual_seconds() is some(seconds) {
      <div><dt>"Usual time for each"</dt><dd>"{seconds.to_fixed(1)} s"</dd></div>
    }
  </dl>
  <Overview assessments={@assessments}/>
  for found in @assessments key found.evidence.defect {
    outdated = person.history.count(it => it.use_under(limits) == :outdated(found.evidence.defect))
    <Findings found={found} outdated={outdated}/>
  }
  <Log person={person} limits={limits}/>
}
