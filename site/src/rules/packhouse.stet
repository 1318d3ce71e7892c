// Everything that's saved: the supervisor's limits, and the sorters who share this device.
import json { Json }
import unicode
import ./grading { Limits, usual_limits }
import ./sorter { Name, Sorter }

pub type NameProblem = blank | too_long | taken

pub const longest_name = 20

pub type Packhouse {
  pub limits: Limits,
  pub readonly sorters: List<Sorter>,
  at_belt: Int,  // The position of the sorter who is drilling.
  next_id: Int,
}
  // There's always somebody at the belt.
  claim 0 <= @at_belt < @sorters.size

pub Packhouse is Json

// The first orange that anybody sees is a good one to start on: well scarred, and a little green.
const first_seed = 21

pub fn Packhouse.new() -> Packhouse {
  Packhouse {
    limits: usual_limits,
    sorters: [Sorter(1, "Guest", first_seed)],
    at_belt: 0,
    next_id: 2,
  }
}

pub fn Packhouse.current(self) -> read Sorter { @sorters[@at_belt] }

// Sorters are named by id here and below, and one that another tab has removed is left alone.
pub fn Packhouse.change_sorter(edit self, id: Int, change: fn(edit Sorter)) {
  position = @position_of(id) else return
  change(edit @sorters[position])
}

pub fn Packhouse.switch_to(edit self, id: Int) { @at_belt = @position_of(id) else return }

pub fn Packhouse.add(edit self, typed: Str, seed: u32) {
  name = @check_name(typed, none)
  @sorters.push(Sorter(@next_id, name, seed))
  @next_id += 1
}

pub fn Packhouse.rename(edit self, id: Int, typed: Str) {
  name = @check_name(typed, id)
  @change_sorter(id, sorter => sorter.name = copy name)
}

pub fn Packhouse.clear_record(edit self, id: Int, seed: u32) {
  @change_sorter(id, sorter => sorter = Sorter(id, sorter.name, seed))
}

// The last sorter can't be removed.
pub fn Packhouse.remove(edit self, id: Int) {
  // Removing somebody else doesn't hand the belt to another person.
  claim if old @current().id != id { @current() == old @current() }

  position = @position_of(id) else return
  if @sorters.size == 1 { return }
  @sorters.remove(position)
  if position <= @at_belt { @at_belt = max(0, @at_belt - 1) }
}

fn Packhouse.position_of(self, id: Int) -> Size? { @sorters.find_where(sorter => sorter.id == id) }

// `owner` is the sorter who may have this name already.
fn Packhouse.check_name(self, typed: Str, owner: Int?) -> Name {
  name = unicode.trim(typed)
  if name.is_empty() { fail NameProblem.blank }
  if name.char_count() > longest_name { fail NameProblem.too_long }
  key = unicode.name_key(name)
  if @sorters.any(it => owner != it.id and unicode.name_key(it.name) == key) {
    fail NameProblem.taken
  }

  Name.of(name) else fail NameProblem.too_long
}
