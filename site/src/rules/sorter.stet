// One person's record of grading.
import json { Json }
import ./evidence { Judgement }
import ./exam { Exam }
import ./grading { Fruit, Grade, Limits }
import ./results { Numbered, Results }
import ./serving

// Oranges come in crates, which give a drill with no end somewhere to pause.
pub const crate_size = 20

// This is enough to fill every defect's evidence, and lets a whole crew fit in a browser's storage.
pub const history_size = 300

pub type Name = Text where 1 <= it.size <= 80

pub type Sorter {
  pub readonly id: Int,
  pub name: Name,
  // It's saved, so that a reload doesn't swap a hard orange for another.
  pub readonly next_seed: u32,
  pub readonly history: List<Judgement> = [],  // Her latest oranges, oldest first.
  pub readonly graded: Int = 0,                // How many she has graded in all.
  pub readonly results: Results = Results(),
  restarts: Int = 0,  // How many times she has been started over.
}
  claim @history.size <= history_size and @history.size <= @graded

pub Sorter is Json

pub fn Sorter.new(id: Int, take name: Name, seed: u32) -> Sorter {
  Sorter { id, name, next_seed: seed }
}

// Names one sorter's record, until she's started over.
pub data RecordId { sorter_id: Int, restarts: Int }

pub fn Sorter.record_id(self) -> RecordId { RecordId { sorter_id: @id, restarts: @restarts } }

pub fn Sorter.started_over(self, seed: u32) -> Sorter {
  Sorter { id: @id, name: @name, next_seed: seed, results: Results(), restarts: @restarts + 1 }
}

pub fn Sorter.keep_exam(edit self, exam: Exam) -> Numbered {
  claim @results.follows(old @results, exam) and @differs_only_in_results(old self)
  claim @results.kept.last() == result

  @results.add(exam)
}

pub fn Sorter.delete_exam(edit self, named: Numbered) {
  claim @results.follows_deletion(old @results, named) and @differs_only_in_results(old self)

  @results.delete(named)
}

// Whether her drill, and all else but her tests, is as it was.
pub spec fn Sorter.differs_only_in_results(self, before: Sorter) -> Bool {
  identical(self, Sorter { ..before, results: @results })
}

pub fn Sorter.on_belt(self, limits: Limits) -> Fruit { serving.serve(@history, limits, @next_seed) }

// Records her choice for the orange on the belt. One that has already been graded, as it may have
// been in another tab, isn't counted twice.
pub fn Sorter.record(edit self, judgement: Judgement, next_seed: u32) {
  claim @follows_choice(old self, judgement, next_seed)

  if judgement.fruit.seed != @next_seed { return }
  if @history.size == history_size { @history.remove(0) }
  @history.push(judgement)
  (@graded, @next_seed) = (@graded + 1, next_seed)
}

// Her choice for the orange that's served always counts, and a second for the same orange doesn't.
pub proof fn counts_once(
  before: Sorter,
  once: Sorter,
  twice: Sorter,
  limits: Limits,
  choice: Judgement,
  seeds: (u32, u32),
) {
  require choice.fruit == before.on_belt(limits) and seeds.0 != before.next_seed
  require once.follows_choice(before, choice, seeds.0)
    and twice.follows_choice(once, choice, seeds.1)
  claim once.graded == before.graded + 1 and once.history.last() == choice
  claim identical(twice, once)
}

// Whether this is what her record should be, after that choice.
pub spec fn Sorter.follows_choice(
  self,
  before: Sorter,
  judgement: Judgement,
  next_seed: u32,
) -> Bool {
  if judgement.fruit.seed != before.next_seed { return identical(self, before) }
  (@record_id(), @name, @results) == (before.record_id(), before.name, before.results)
    and @graded == before.graded + 1
    and @next_seed == next_seed
    and @history == before.history[max(0, before.history.size + 1 - history_size)..] + [judgement]
}

// Whether she still has every choice that she had. She may have made one more, which pushes out the
// oldest if her history was full.
pub spec fn Sorter.keeps_choices_of(self, before: Sorter) -> Bool {
  added = @graded - before.graded
  dropped = max(0, before.history.size + added - history_size)
  0 <= added <= 1
    and @history.size == before.history.size + added - dropped
    and every at in dropped..before.history.size {
      (now, was) = (@history[at - dropped], before.history[at])
      (now.fruit, now.chosen, now.limits) == (was.fruit, was.chosen, was.limits)
    }
}

pub fn Sorter.note_references_seen(edit self) {
  // It marks her latest choice, and changes nothing else.
  claim identical(self, Sorter { ..old self, history: @history })
  claim @history.size == old @history.size
  claim every at, was in old @history {
    @history[at]
      == if at == @history.size - 1 { Judgement { ..was, led_to_references: true } } else { was }
  }

  if not @history.is_empty() { @history[@history.size - 1].led_to_references = true }
}

// A full crate stays the current one until the next orange is graded.
pub fn Sorter.crate_number(self) -> Int { max(1, @graded.ceil_div(crate_size)) }

pub fn Sorter.crate(self) -> [Judgement] { @latest(@graded - (@crate_number() - 1) * crate_size) }

pub fn Sorter.latest(self, count: Int) -> [Judgement] { @history[max(0, @history.size - count)..] }

// The median of her last crateful, so that one tea break doesn't spoil it.
pub fn Sorter.usual_seconds(self) -> F64? {
  times = @latest(crate_size).map(it => F64(it.took_ms) / 1000.0).sorted()
  if times.is_empty() { return none }
  (times[(times.size - 1) / 2] + times[times.size / 2]) / 2.0
}

pub fn count_right(judgements: [Judgement]) -> Size { judgements.count(it => it.is_right()) }

// A sorter as she was saved before each choice had its limits.
pub type SorterV1 {
  pub readonly id: Int,
  name: Name,
  next_seed: u32,
  history: List<JudgementV1> = [],
  graded: Int = 0,
}
  claim @history.size <= history_size and @history.size <= @graded

data JudgementV1 { fruit: Fruit, chosen: Grade, took_ms: u32 = 0, led_to_references: Bool = false }

pub SorterV1 is Json
pub JudgementV1 is Json

pub fn SorterV1.graded_under(self, limits: Limits) -> Sorter {
  history = @history.map(it => Judgement {
    fruit: it.fruit,
    chosen: it.chosen,
    limits,
    took_ms: it.took_ms,
    led_to_references: it.led_to_references,
  })

  Sorter { id: @id, name: @name, next_seed: @next_seed, history, graded: @graded }
}
