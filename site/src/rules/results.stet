// The tests that are kept for one sorter: her first, and her latest four.
import json { Json }
import ./exam { Exam }

const most_kept = 5

pub type Results {
  pub readonly kept: List<Exam> = [],  // Oldest first.
  pub readonly finished: Int = 0,      // How many she has finished in all.
}
  claim @kept.size == min(@finished, most_kept)

pub Results is Json

pub fn Results.new() -> Results { Results {} }

pub fn Results.add(edit self, take exam: Exam) {
  claim @follows(old self, exam)
  claim @latest() == exam

  if @kept.size == most_kept { @kept.remove(1) }
  @kept.push(exam)
  @finished += 1
}

// Whether these are what should be kept, after one more test.
pub spec fn Results.follows(self, before: Results, exam: Exam) -> Bool {
  all = before.kept + [exam]
  @finished == before.finished + 1 and @kept == all[..1] + all[max(1, all.size - 4)..]
}

pub fn Results.latest(self) -> read Exam? { @kept.last() }

// Her first test is number 1.
pub data Numbered { key number: Int, exam: Exam }

pub fn Results.newest_first(self) -> List<Numbered> {
  dropped = @finished - @kept.size
  List
    .filled_by(@kept.size, at => Numbered {
      number: if at == 0 { 1 } else { dropped + at + 1 },
      exam: @kept[at],
    })
    .reversed()
}
