// The drill, for the sorter at the belt. It follows from her saved record, so it can't go stale.
import ./bench
import ./rules/assessment { assess }
import ./rules/drift { find_drift }
import ./rules/evidence { Judgement }
import ./rules/grading { Defect, Grade }
import ./screens
import ./stopwatch { stopwatch }

pub live on_belt = bench.sorter.on_belt(bench.limits)
pub live assessments = Defect.all.map(defect => assess(bench.sorter.history, bench.limits, defect))
pub live drift = find_drift(bench.sorter.history, bench.limits)

live is_belt_in_view = screens.screen == :drill and @drift is none
live watch = stopwatch()

// Reference oranges are timed too, so that a double click doesn't dismiss them.
task time_each_orange {
  restart on @on_belt, @is_belt_in_view

  await @watch.start()
}

pub fn grade(chosen: Grade, pressed_at: F64) {
  // A busy page handles a press long after it was made, so the time now says nothing about it.
  claim never uses Clock

  look = @watch.look_before(pressed_at) else return
  if not @is_belt_in_view { return }
  bench.record(Judgement { fruit: @on_belt, chosen, limits: bench.limits, took_ms: u32(look.ms()) })
}

// Returns false if the press came too soon to count.
pub fn leave_references(pressed_at: F64) -> Bool {
  claim never uses Clock

  if @watch.look_before(pressed_at) is none { return false }
  bench.note_references_seen()
  true
}
