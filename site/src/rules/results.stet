// The tests that are kept for one sorter: her first and her latest four, but for any deleted.
import json { Json }
import ./exam { Exam }

const latest_kept = 4

// Her first test is number 1.
pub data Numbered { key number: Int, exam: Exam }

pub Numbered is Json

pub type Results {
  pub readonly kept: List<Numbered> = [],  // Oldest first.
  pub readonly finished: Int = 0,          // How many she has finished in all.
  // Her standing goes by this even once it's deleted, or deleting a failure could sign her off.
  pub readonly latest: Exam? = none,
}
  claim @finished >= 0 and (@latest is none) == (@finished == 0)
  claim every it in @kept {
    1 <= it.number <= @finished
      and (it.number == 1 or @finished - it.number < latest_kept)
      and (it.number < @finished or @latest == it.exam)
  }
  // A number names just one test.
  // allow(slow-guard): no more than five are ever kept.
  claim every later in 0..@kept.size {
    every earlier in 0..later { @kept[earlier].number < @kept[later].number }
  }

pub Results is Json {
  version = 2

  fn upgrade(take old: ResultsV1) -> Results {
    pushed_out = old.finished - old.kept.size
    kept = List.filled_by(old.kept.size, at => Numbered {
      number: if at == 0 { 1 } else { pushed_out + at + 1 },
      exam: old.kept[at],
    })

    Results { kept, finished: old.finished, latest: old.kept.last() }
  }
}

// Her tests as they were saved before each had its number.
type ResultsV1 { kept: List<Exam> = [], finished: Int = 0 }
  claim @kept.size == min(@finished, 5)

pub ResultsV1 is Json

pub fn Results.new() -> Results { Results {} }

// Returns the test as it's kept.
pub fn Results.add(edit self, take exam: Exam) -> ignorable Numbered {
  claim @follows(old self, exam)
  claim @latest == exam

  added = Numbered { number: @finished + 1, exam }
  @kept.retain(it => it.number == 1 or added.number - it.number < latest_kept)
  @kept.push(added)
  (@finished, @latest) = (added.number, added.exam)
  added
}

// Whether these are what should be kept, after one more test. Test 1 is never pushed out, and any
// other goes once she has finished four later ones.
pub spec fn Results.follows(self, before: Results, exam: Exam) -> Bool {
  staying = before.kept.filter(it => it.number == 1 or it.number + 4 > @finished)
  @finished == before.finished + 1
    and @latest == exam
    and @kept == staying + [Numbered { number: @finished, exam }]
}

pub fn Results.delete(edit self, named: Numbered) {
  claim @follows_deletion(old self, named)

  @kept.retain(it => it != named)
}

// Whether that test has gone, if it was there, and all else is as it was.
pub spec fn Results.follows_deletion(self, before: Results, named: Numbered) -> Bool {
  (@finished, @latest) == (before.finished, before.latest)
    and @kept == before.kept.filter(it => it != named)
}

// Whether she finished a test with this number, which has since been deleted or pushed out.
pub fn Results.has_lost(self, number: Int) -> Bool {
  1 <= number <= @finished and not @kept.any(it => it.number == number)
}
