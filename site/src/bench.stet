// The page's state. Nearly all of it follows from the saved packhouse, so it can't go stale.
import json
import storage
import ./rules/assessment { assess }
import ./rules/drift { find_drift }
import ./rules/evidence { Judgement }
import ./rules/exam { Exam }
import ./rules/grading { Defect, Grade }
import ./rules/packhouse { Change, Packhouse }
import ./rules/results { Numbered }
import ./rules/settings { Settings }
import ./rules/sorter { RecordId, Sorter }

// A press that comes sooner than this is the second half of a double click. She hasn't seen the
// new orange yet, so it mustn't count as her opinion of it.
const shortest_look = 300ms
const longest_look = 1h

pub table Screen | label: Str {
  drill          | "Drill"
  exam           | "Test"
  report         | "Report"
  limits         | "Limits"
  crew           | "Crew"
}

pub var screen = Screen.drill

const storage_key = "packhouse"

live store = storage.slot(storage_key, Packhouse())

// Nothing is saved in any other way, as app.stet claims.
fn save(change: Change) -> ignorable Numbered? {
  kept = @store.change(house => house.apply(change))
  read_back_settings()
  kept
}

// After a save that the browser refuses, this tab goes by the change all the same, and takes no
// other tab's. So these are the settings that are really stored, for as long as that lasts.
var settings_read_back: Settings? = none
live other_tabs = storage.watch(storage_key, on.outside_change: read_back_settings())

fn read_back_settings() {
  @settings_read_back = none
  if not @store.has_failed { return }
  stored = json.try_decode<Packhouse>(Storage.get(:local, storage_key) else "")
  @settings_read_back = (stored else Packhouse()).settings()
}

pub live is_unreadable = @store.is_unreadable
pub live limits = @store.value.limits
pub live settings = @store.value.settings()
pub live saved_settings = @settings_read_back else @settings
pub live crew = @store.value.sorters
pub live sorter = @store.value.current()
pub live on_belt = @sorter.on_belt(@limits)
pub live assessments = Defect.all.map(defect => assess(@sorter.history, @limits, defect))
pub live drift = find_drift(@sorter.history, @limits)

// The report is for the sorter at the belt, unless another was picked from the crew.
var picked_id: Int? = none
pub live reported = @crew.first_where(person => @picked_id == person.id) else @sorter

pub var rollers_are_on = not Window.matches_media("(prefers-reduced-motion: reduce)")

live is_belt_in_view = @screen == :drill and @drift is none

// When the orange, or the references, reached the screen. It's none while they're being painted.
// Like an event's `time_stamp`, it's in milliseconds.
var shown_at: F64? = none

task time_each_orange {
  restart on @on_belt, @is_belt_in_view

  @shown_at = none
  @shown_at = await Window.next_frame()
}

// How long she looked before a press, or none if it came too soon to count.
pub fn look_between(appeared_at: F64?, pressed_at: F64) -> Duration? {
  looked_for = Duration.from_ms((pressed_at - try appeared_at).to_int_clamped(0, longest_look.ms()))
  if looked_for < shortest_look { none } else { looked_for }
}

pub fn grade(chosen: Grade, pressed_at: F64) {
  // A busy page handles a press long after it was made, so the time now says nothing about it.
  claim never uses Clock

  looked_for = look_between(@shown_at, pressed_at) else return
  if not @is_belt_in_view { return }
  judgement = Judgement { fruit: @on_belt, chosen, limits: @limits, took_ms: u32(looked_for.ms()) }
  save(:record(@sorter.id, judgement, new_seed()))
}

pub fn leave_references(pressed_at: F64) {
  claim never uses Clock

  if look_between(@shown_at, pressed_at) is none { return }
  save(:note_references_seen(@sorter.id))

  // She may have scrolled down to the button, and the next orange is at the top.
  Window.scroll("html", 0, 0)
}

// Returns the test with its number, or none if she has been removed or started over.
pub fn keep_exam(owner: RecordId, finished: Exam) -> Numbered? { save(:keep_exam(owner, finished)) }

pub fn delete_exam(person: Sorter, named: Numbered) {
  save(:delete_exam(person.record_id(), named))
}

pub fn show(chosen: Screen) { (@screen, @picked_id) = (chosen, none) }

pub fn show_report(id: Int) { (@screen, @picked_id) = (:report, id) }

pub fn set_settings(chosen: Settings) { save(:set_settings(chosen)) }

pub fn add_sorter(name: Str) { save(:add(name, new_seed())) }

pub fn rename_sorter(id: Int, name: Str) { save(:rename(id, name)) }

pub fn remove_sorter(id: Int) { save(:remove(id)) }

pub fn clear_record(id: Int) { save(:clear_record(id, new_seed())) }

pub fn switch_to(id: Int) {
  save(:switch_to(id))
  show(:drill)
}

pub fn toggle_rollers() { @rollers_are_on = not @rollers_are_on }

pub fn new_seed() -> u32 { u32(Random.below(1 << 32)) }
