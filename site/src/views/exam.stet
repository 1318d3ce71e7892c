// The Test screen: the rules, then the belt, and then her result.
import ../bench
import ../examiner
import ../picture/rolling { seconds_to_show_all }
import ../rules/grading { Fruit }
import ../rules/paper { paper_size }
import ./belt { Belt, Hint }
import ./drill { Allowances }
import ./result { ExamResult }
import ./standing_line { StandingLine }

pub view ExamScreen() {
  if examiner.ending is some(:finished(attempt)) {
    <ExamResult attempt={attempt} on.close={examiner.move_on()}/>
  } else {
    <Rules/>
  }
}

view Rules() {
  (pace, mark) = (bench.settings_in_force.pace, bench.settings_in_force.pass_mark)

  <div class="screen">
    <header>
      <div>
        <h2>"Test for {bench.sorter.name}"</h2>
        <StandingLine results={bench.sorter.results}/>
      </div>
    </header>
    if examiner.ending is some(:abandoned) {
      <p class="alert warning" role="status">"The test was abandoned, and nothing was saved."</p>
    }
    <div class="briefing">
      <section class="panel">
        <h3>"The rules"</h3>
        <ul class="rules">
          <li>"There are {paper_size} oranges. Put each in a bin, by its worst defect."</li>
          <li>
            "As in the drill, drag an orange to see every side, and click a bin or press 1, 2 or 3."
          </li>
          <li>
            "You have {pace} s for each. After that it goes by as too slow, which doesn't count as right."
          </li>
          if pace < seconds_to_show_all {
            <li>
              "Roll each orange yourself, since at this pace the rollers may not show you the whole peel."
            </li>
          }
          <li>
            "To pass, get {mark}% right, both of all {paper_size} and of each defect's own 24."
          </li>
          <li>"You won't be told any answers until the end."</li>
          <li>
            "Stopping, reloading or hiding this page abandons the test, and nothing is saved."
          </li>
        </ul>
        <button class="primary start" on.click={examiner.start()}>"Start"</button>
      </section>
      <section class="panel">
        <h3>"The limits"</h3>
        <Allowances/>
        <p class="muted">"Anything past a local limit goes for juice."</p>
      </section>
    </div>
  </div>
}

// This is the whole page while a test is under way.
pub view ExamBelt(fruit: Fruit) {
  <main class="sitting">
    <Belt fruit={fruit} on.press={examiner.grade(value.bin, value.at)}>
      <div class="clock">
        <strong class="place" role="status">"{examiner.place} of {paper_size}"</strong>
        <strong role="timer">"{examiner.seconds_left} s left"</strong>
        <button class="plain stop" on.click={examiner.abandon()}>"Stop the test"</button>
      </div>
      <Hint/>
    </Belt>
  </main>
}
