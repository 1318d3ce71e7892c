// The test that's being taken in this tab. Nothing is saved until its last orange has gone.
import locale
import ./bench
import ./rules/exam { Exam }
import ./rules/grading { Grade }
import ./rules/paper { paper, paper_size }
import ./rules/settings { Settings }
import ./rules/sheet { Attempt, Entrant }
import ./screens
import ./stopwatch { stopwatch }

// The page never shows a test's seed, so its own tests have to choose one to know the oranges.
pub port Shuffler {
  seed() -> u32
}

pub data RandomShuffler {}

pub RandomShuffler is Shuffler {
  fn seed(self) -> u32 { bench.new_seed() }
}

// It has its own copy of everything, so no other tab can change it.
data Sitting { entrant: Entrant, settings: Settings, seed: u32, answers: List<Grade?> = [] }

pub type Ending = abandoned | finished(Attempt)

var sitting: Sitting? = none

// How the last test ended, until she moves on.
pub var ending: Ending? = none

// These are all that a view can learn of a test that's under way.
pub live is_under_way = @sitting is not none
pub live place = @sitting.map(it => it.answers.size + 1) else 0
pub live on_belt = @sitting.map(it => paper(it.settings.limits, it.seed)[it.answers.size])
pub var seconds_left = 0

live watch = stopwatch()

pub fn start() {
  entrant = Entrant(bench.sorter)
  @sitting = Sitting { entrant, settings: bench.settings_in_force, seed: Shuffler.seed() }
  @ending = none
  @watch.reset()
}

pub fn abandon() {
  claim never uses Storage

  (@sitting, @ending) = (none, :abandoned)
}

pub fn move_on() { @ending = none }

pub fn grade(chosen: Grade, pressed_at: F64) {
  pace = @sitting?.settings.pace else return
  looked_for = @watch.look_before(pressed_at) else return

  // A busy page may hear a late press before it hears that her time is up.
  answer(if looked_for < 1s * pace { chosen } else { none })
}

fn answer(chosen: Grade?) {
  var taken = @sitting else return
  taken.answers.push(chosen)
  @watch.reset()
  if taken.answers.size < paper_size { @sitting = taken } else { finish(taken) }
}

fn finish(taken: Sitting) {
  finished_on = locale.local_date(Clock.now()) else panic("a device knows its own time zone")
  done = Exam { settings: taken.settings, seed: taken.seed, answers: taken.answers, finished_on }
  kept = bench.keep_exam(taken.entrant.record, done)
  (@sitting, @ending) = (none, :finished(Attempt(taken.entrant, done, kept)))
}

task count_down {
  restart on @place

  pace = @sitting?.settings.pace else return
  @seconds_left = pace
  await @watch.start()

  // Each second is counted from the start, so that late timers don't add up.
  began = Clock.monotonic()
  for second in 1..=pace {
    await sleep(max(0s, began + 1s * second - Clock.monotonic()))
    @seconds_left = pace - second
  }

  answer(none)
}

// A test begins with the page in view, so the first change is to hidden.
task abandon_if_hidden {
  run while @is_under_way

  await Window.wait_for(["visibilitychange"])
  abandon()
}

task move_on_with_the_screen {
  restart on screens.screen

  move_on()
}

live is_result_gone = @ending is some(:finished(attempt)) and attempt.is_lost(bench.crew)

// Another tab may delete the test while its result is still showing here.
task move_on_if_deleted {
  run while @is_result_gone

  move_on()
}
