// The saved packhouse, which every tab shares, and the changes that the page makes to it.
import json
import storage
import ./rules/evidence { Judgement }
import ./rules/exam { Exam }
import ./rules/packhouse { Change, Packhouse }
import ./rules/results { Numbered }
import ./rules/settings { Settings }
import ./rules/sorter { RecordId, Sorter }

const storage_key = "packhouse"

live store = storage.slot(storage_key, Packhouse())

pub live is_unreadable = @store.is_unreadable
pub live crew = @store.value.sorters
pub live sorter = @store.value.current()

// This tab grades, tests and gives standings by these.
pub live settings_in_force = @store.value.settings()
pub live limits = @store.value.limits

// These are only for saying what isn't saved yet. They're the same as those in force, except after
// a save that the browser has refused. This tab then goes by its change all the same, and takes no
// other tab's, so the storage has to be read a second time.
pub live settings_in_storage = @settings_read_back else @settings_in_force

var settings_read_back: Settings? = none
live other_tabs = storage.watch(storage_key, on.outside_change: read_back_settings())

fn read_back_settings() {
  @settings_read_back = none
  if not @store.has_failed { return }
  stored = json.try_decode<Packhouse>(Storage.get(:local, storage_key) else "")
  @settings_read_back = (stored else Packhouse()).settings()
}

// Nothing is saved in any other way, as app.stet claims.
fn save(change: Change) -> ignorable Numbered? {
  kept = @store.change(house => house.apply(change))
  read_back_settings()
  kept
}

pub fn record(judgement: Judgement) { save(:record(@sorter.id, judgement, new_seed())) }

pub fn note_references_seen() { save(:note_references_seen(@sorter.id)) }

// Returns the test with its number, or none if she has been removed or started over.
pub fn keep_exam(owner: RecordId, finished: Exam) -> Numbered? { save(:keep_exam(owner, finished)) }

pub fn delete_exam(person: Sorter, named: Numbered) {
  save(:delete_exam(person.record_id(), named))
}

pub fn set_settings(chosen: Settings) { save(:set_settings(chosen)) }

pub fn add_sorter(name: Str) { save(:add(name, new_seed())) }

pub fn rename_sorter(id: Int, name: Str) { save(:rename(id, name)) }

pub fn remove_sorter(id: Int) { save(:remove(id)) }

pub fn clear_record(id: Int) { save(:clear_record(id, new_seed())) }

pub fn switch_to(id: Int) { save(:switch_to(id)) }

pub fn new_seed() -> u32 { u32(Random.below(1 << 32)) }
