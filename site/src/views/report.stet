// What the drill has found out about a sorter.
import ../bench
import ../rules/assessment { assess }
import ../rules/grading { Defect, Limits, usual_limits }
import ../rules/pretend { example_sorter }
import ../rules/results { Numbered }
import ../rules/sheet { Attempt, Entrant }
import ../rules/sorter { Sorter, count_right, crate_size }
import ./findings { Findings }
import ./kept { KeptExams }
import ./log { Log }
import ./open_at_top { OpenAtTop }
import ./overview { Overview }
import ./result { ExamResult }
import ./standing_line { StandingLine }

pub view ReportScreen() {
  var opened: Numbered? = none

  // Another tab may hand over the belt, or erase the test, and it mustn't then go under her name.
  if @opened is some(shown) and bench.reported.results.kept.has(shown) {
    <OpenAtTop/>
    attempt = Attempt { entrant: Entrant(bench.reported), filing: :kept(shown) }
    <ExamResult attempt={attempt} on.close={@opened = none}/>
  } else {
    <Summary on.open={@opened = value}/>
  }
}

view Summary(on.open: Numbered) {
  var shows_example = false
  live results = bench.reported.results

  if @shows_example { <OpenAtTop/> } else { <OpenAtTop key={bench.reported.id}/> }
  <div class="screen">
    <header>
      <div>
        if @shows_example {
          <h2>"An example report"</h2>
          <p>
            "This pretend sorter was given some bad habits, and the drill was left to find them."
          </p>
        } else {
          <h2>"Report for {bench.reported.name}"</h2>
          <StandingLine results={@results}/>
          if @results.has_lost(@results.finished) {
            <p>"Your latest test was deleted, but your standing still goes by it."</p>
          }
          <p>
            "Where you draw each line, and how steadily. It follows your latest oranges as you learn."
          </p>
          if bench.reported.id != bench.sorter.id {
            <p>"{bench.sorter.name} is still at the belt."</p>
          }
        }
      </div>
      <button on.click={@shows_example = not @shows_example}>
        if @shows_example { "Back to my report" } else { "See an example" }
      </button>
    </header>
    if not @results.kept.is_empty() and not @shows_example {
      <KeptExams person={bench.reported} on.open={on.open(value)}/>
    }
    if @shows_example {
      <Report person={example_sorter(usual_limits)} limits={usual_limits}/>
    } else if bench.reported.graded == 0 {
      <div class="panel nothing">
        if @results.finished > 0 {
          <p>"You haven't drilled yet, so there's nothing more to report."</p>
        } else {
          <p>"You haven't graded any oranges yet, so there's nothing to report."</p>
        }
        <button class="primary" on.click={bench.switch_to(bench.reported.id)}>
          "Go to the belt"
        </button>
      </div>
    } else {
      <Report person={bench.reported} limits={bench.limits}/>
    }
  </div>
}

view Report(person: Sorter, limits: Limits) {
  live assessments = Defect.all.map(defect => assess(person.history, limits, defect))
  latest = person.latest(crate_size)

  <dl class="figures">
    <div><dt>"Oranges graded"</dt><dd>{person.graded.with_commas()}</dd></div>
    <div><dt>"Right, of the last {latest.size}"</dt><dd>"{count_right(latest)}"</dd></div>
    if person.usual_seconds() is some(seconds) {
      <div><dt>"Usual time for each"</dt><dd>"{seconds.to_fixed(1)} s"</dd></div>
    }
  </dl>
  <Overview assessments={@assessments}/>
  for found in @assessments key found.evidence.defect {
    outdated = person.history.count(it => it.use_under(limits) == :outdated(found.evidence.defect))
    <Findings found={found} outdated={outdated}/>
  }
  <Log person={person} limits={limits}/>
}
