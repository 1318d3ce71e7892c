// What's open in this tab. None of it is saved.
import ./bench
import ./rules/results { Numbered }

pub table Screen | label: Str {
  drill          | "Drill"
  exam           | "Test"
  report         | "Report"
  limits         | "Limits"
  crew           | "Crew"
}

pub var screen = Screen.drill

// The report is for the sorter at the belt, unless another was picked from the crew.
var picked_id: Int? = none
pub live reported = bench.crew.first_where(person => @picked_id == person.id) else bench.sorter

// The Report screen can show one of her tests in its place, or the example. Another tab may hand
// over the belt, or erase the test, and it mustn't then go under her name.
var picked_exam: Numbered? = none
pub live open_exam = @reported.results.kept.first_where(it => @picked_exam == it)
pub var shows_example = false

// If the belt comes back to her, so does her test.
task close_example_under_exam {
  run while @open_exam is not none

  @shows_example = false
}

pub fn show(chosen: Screen) {
  if chosen != @screen { (@picked_exam, @shows_example) = (none, false) }
  (@screen, @picked_id) = (chosen, none)
}

pub fn show_report(id: Int) {
  show(:report)
  @picked_id = id
}

// Unlike a look at her report, this hands her the belt.
pub fn start_drill(id: Int) {
  bench.switch_to(id)
  show(:drill)
}

pub fn show_exam(kept: Numbered) { @picked_exam = kept }

pub fn close_exam() { @picked_exam = none }

pub fn toggle_example() { @shows_example = not @shows_example }
