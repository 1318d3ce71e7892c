// Everything that's saved: the supervisor's settings, and the sorters who share this device.
import json { Json }
import unicode
import ./evidence { Judgement }
import ./exam { Exam }
import ./grading { Limits, usual_limits }
import ./results { Numbered }
import ./settings { Pace, PassMark, Settings, usual_settings }
import ./sorter { Name, RecordId, Sorter, SorterV1 }

pub type NameProblem = blank | too_long | taken

pub const longest_name = 20

pub type Packhouse {
  pub readonly limits: Limits,
  pace: Pace = usual_settings.pace,
  pass_mark: PassMark = usual_settings.pass_mark,
  pub readonly sorters: List<Sorter>,
  at_belt: Int,  // The position of the sorter who is drilling.
  next_id: Int,
}
  // There's always somebody at the belt.
  claim 0 <= @at_belt < @sorters.size
  // An id names just one person, and is never given to another.
  // allow(slow-guard): a crew is only the few people who share one device.
  claim every later in 0..@sorters.size {
    @sorters[later].id < @next_id
      and every earlier in 0..later { @sorters[earlier].id != @sorters[later].id }
  }
  claim every method { @next_id >= old @next_id }
  // No change, even one that's added later, alters or loses the records of two people.
  claim every method {
    every one in old @sorters {
      every other in old @sorters {
        one.id == other.id or @sorters.has(one) or @sorters.has(other)
      }
    }
  }

pub Packhouse is Json {
  is_saved = true
  version = 2

  // Choices that were saved without their limits are taken as graded under those saved with them.
  fn upgrade(take old: PackhouseV1) -> Packhouse {
    Packhouse {
      limits: old.limits,
      sorters: old.sorters.map(it => it.graded_under(old.limits)),
      at_belt: old.at_belt,
      next_id: old.next_id,
    }
  }
}

type PackhouseV1 { limits: Limits, sorters: List<SorterV1>, at_belt: Int, next_id: Int }
  claim 0 <= @at_belt < @sorters.size
  // allow(slow-guard): a crew is only the few people who share one device.
  claim every later in 0..@sorters.size {
    @sorters[later].id < @next_id
      and every earlier in 0..later { @sorters[earlier].id != @sorters[later].id }
  }

pub PackhouseV1 is Json

// The first orange that anybody sees is a good one to start on: well scarred, in spots.
const first_seed = 21

pub fn Packhouse.new() -> Packhouse {
  Packhouse {
    limits: usual_limits,
    sorters: [Sorter(1, "Guest", first_seed)],
    at_belt: 0,
    next_id: 2,
  }
}

pub fn Packhouse.current(self) -> read Sorter { @sorters[@at_belt] }

pub fn Packhouse.settings(self) -> Settings {
  Settings { limits: @limits, pace: @pace, pass_mark: @pass_mark }
}

// Everything that the page can do to what's saved.
pub type Change =
  | record(id: Int, judgement: Judgement, next_seed: u32)
  | note_references_seen(id: Int)
  | keep_exam(RecordId, Exam)
  | delete_exam(RecordId, Numbered)
  | set_settings(Settings)
  | switch_to(id: Int)
  | add(name: Text, seed: u32)
  | rename(id: Int, name: Text)
  | clear_record(id: Int, seed: u32)
  | remove(id: Int)

// The sorter whose record this would erase, if it's that kind of change.
pub spec fn Change.erased_id(self) -> Int? {
  match self {
    :clear_record(id, _) | :remove(id) => id
    else => none
  }
}

// If the change keeps a test, this returns it with its number.
pub fn Packhouse.apply(edit self, change: Change) -> Numbered? {
  claim @keeps_records_of(old self, change.erased_id())

  // Only finishing or deleting a test of her own, or erasing her record, changes anybody's results.
  claim every was in old @sorters {
    change.erased_id() == was.id or any now in @sorters {
      now.record_id() == was.record_id()
        and if change is :keep_exam(owner, exam) and owner == was.record_id() {
          now.results.follows(was.results, exam)
        } else if change is :delete_exam(owner, named) and owner == was.record_id() {
          now.results.follows_deletion(was.results, named)
        } else {
          now.results == was.results
        }
    }
  }

  // Neither finishing a test nor deleting one changes anybody's drill.
  claim if change is :keep_exam(_, _) | :delete_exam(_, _) { @differs_only_in_results(old self) }
  claim @settings() == if change is :set_settings(chosen) { chosen } else { old @settings() }
  claim if change is :set_settings(_) { @differs_only_in_settings(old self) }

  match change {
    :record(id, judgement, next_seed) => @record(id, judgement, next_seed)
    :note_references_seen(id) => @note_references_seen(id)
    :keep_exam(owner, exam) => return @keep_exam(owner, exam)
    :delete_exam(owner, named) => @delete_exam(owner, named)
    :set_settings(chosen) => @set_settings(chosen)
    :switch_to(id) => @switch_to(id)
    :add(name, seed) => @add(name, seed)
    :rename(id, name) => @rename(id, name)
    :clear_record(id, seed) => @clear_record(id, seed)
    :remove(id) => @remove(id)
  }

  none
}

// Whether everybody is still here with her choices, but for the one who may have been erased.
pub spec fn Packhouse.keeps_records_of(self, before: Packhouse, erased_id: Int?) -> Bool {
  every was in before.sorters {
    erased_id == was.id or any now in @sorters { now.id == was.id and now.keeps_choices_of(was) }
  }
}

pub fn Packhouse.set_settings(edit self, chosen: Settings) {
  // Nobody's record is erased or altered.
  claim @settings() == chosen and @differs_only_in_settings(old self)

  (@limits, @pace, @pass_mark) = (chosen.limits, chosen.pace, chosen.pass_mark)
}

spec fn Packhouse.differs_only_in_settings(self, before: Packhouse) -> Bool {
  identical(self, Packhouse { ..before, limits: @limits, pace: @pace, pass_mark: @pass_mark })
}

// Whether everything is as it was, but for the sorter with this id.
spec fn Packhouse.differs_only_in(self, id: Int, before: Packhouse) -> Bool {
  identical(self, Packhouse { ..before, sorters: @sorters })
    and @sorters.size == before.sorters.size
    and every at, was in before.sorters {
      @sorters[at].id == was.id and (was.id == id or identical(@sorters[at], was))
    }
}

// Sorters are named by id here and below, and one that another tab has removed is left alone.
pub fn Packhouse.record(edit self, id: Int, judgement: Judgement, next_seed: u32) {
  claim @differs_only_in(id, old self)
  claim every at, was in old @sorters {
    if was.id == id { @sorters[at].follows_choice(was, judgement, next_seed) }
  }

  position = @position_of(id) else return
  @sorters[position].record(judgement, next_seed)
}

pub fn Packhouse.note_references_seen(edit self, id: Int) {
  claim @differs_only_in(id, old self)

  // She keeps every choice of her own too.
  claim every at, was in old @sorters {
    now = @sorters[at]
    (now.graded, now.history.size) == (was.graded, was.history.size)
      and every i, made in was.history {
        Judgement { ..now.history[i], led_to_references: made.led_to_references } == made
      }
  }

  position = @position_of(id) else return
  @sorters[position].note_references_seen()
}

// Returns the test as it's kept. If she has been removed or started over since it began, it isn't.
pub fn Packhouse.keep_exam(edit self, owner: RecordId, exam: Exam) -> ignorable Numbered? {
  claim @differs_only_in_results(old self)
  claim every at, was in old @sorters {
    now = @sorters[at]
    if was.record_id() == owner {
      now.results.follows(was.results, exam)
    } else {
      identical(now, was)
    }
  }

  claim (result is none) == not @sorters.any(it => it.record_id() == owner)
  claim every now in @sorters {
    if now.record_id() == owner { result == now.results.kept.last() }
  }

  position = try @sorters.find_where(it => it.record_id() == owner)
  @sorters[position].keep_exam(exam)
}

// If she has been removed or started over, or that test has gone, nothing is deleted.
pub fn Packhouse.delete_exam(edit self, owner: RecordId, named: Numbered) {
  claim @differs_only_in_results(old self)
  claim every at, was in old @sorters {
    now = @sorters[at]
    if was.record_id() == owner {
      now.results.follows_deletion(was.results, named)
    } else {
      identical(now, was)
    }
  }

  position = @sorters.find_where(it => it.record_id() == owner) else return
  @sorters[position].delete_exam(named)
}

spec fn Packhouse.differs_only_in_results(self, before: Packhouse) -> Bool {
  identical(self, Packhouse { ..before, sorters: @sorters })
    and @sorters.size == before.sorters.size
    and every at, was in before.sorters { @sorters[at].differs_only_in_results(was) }
}

pub fn Packhouse.switch_to(edit self, id: Int) {
  claim identical(self, Packhouse { ..old self, at_belt: @at_belt })
  claim if @sorters.any(it => it.id == id) { @current().id == id } else { @at_belt == old @at_belt }

  @at_belt = @position_of(id) else return
}

pub fn Packhouse.add(edit self, typed: Str, seed: u32) {
  claim if fails { identical(self, old self) }
  claim if succeeds {
    @sorters.last() is some(added)
      and @sorters == old @sorters + [added]
      and added.id == old @next_id
      and added.graded == 0
      and added.results.finished == 0
  }

  claim @settings() == old @settings() and @at_belt == old @at_belt

  name = @check_name(typed, none)
  @sorters.push(Sorter(@next_id, name, seed))
  @next_id += 1
}

pub fn Packhouse.rename(edit self, id: Int, typed: Str) {
  claim @differs_only_in(id, old self)
  claim if fails { identical(self, old self) }

  // She keeps her own record too, and the orange that she was about to grade.
  claim every at, was in old @sorters {
    now = @sorters[at]
    (now.history, now.graded, now.next_seed, now.results)
      == (was.history, was.graded, was.next_seed, was.results)
  }

  name = @check_name(typed, id)
  position = @position_of(id) else return
  @sorters[position].name = name
}

pub fn Packhouse.clear_record(edit self, id: Int, seed: u32) {
  claim @differs_only_in(id, old self)
  claim every at, was in old @sorters {
    now = @sorters[at]
    now.name == was.name
      and if was.id == id {
        now.history.is_empty() and now.graded == 0 and now.results.finished == 0
      }
  }

  // A test that she had begun no longer has a record to go on.
  claim every was in old @sorters {
    was.id != id or every now in @sorters { now.record_id() != was.record_id() }
  }

  position = @position_of(id) else return
  @sorters[position] = @sorters[position].started_over(seed)
}

// The last sorter can't be removed.
pub fn Packhouse.remove(edit self, id: Int) {
  claim if old @sorters.size == 1 {
    identical(self, old self)
  } else {
    @sorters == (old @sorters).filter(it => it.id != id)
  }

  claim @settings() == old @settings() and @next_id == old @next_id

  // Removing somebody else doesn't hand the belt to another person.
  claim if old @current().id != id { @current() == old @current() }

  position = @position_of(id) else return
  if @sorters.size == 1 { return }
  @sorters.remove(position)
  if position <= @at_belt { @at_belt = max(0, @at_belt - 1) }
}

fn Packhouse.position_of(self, id: Int) -> Size? { @sorters.find_where(sorter => sorter.id == id) }

// `owner` is the sorter who may have this name already.
fn Packhouse.check_name(self, typed: Str, owner: Int?) -> Name {
  name = unicode.trim(typed)
  if name.is_empty() { fail NameProblem.blank }
  if name.char_count() > longest_name { fail NameProblem.too_long }
  key = unicode.name_key(name)
  if @sorters.any(it => owner != it.id and unicode.name_key(it.name) == key) {
    fail NameProblem.taken
  }

  Name.of(name) else fail NameProblem.too_long
}
