// What a result says about whose test it is, and whether it can be signed. That's as of now, while
// its scores and findings never change.
import ./exam { Exam }
import ./results { Numbered, Results }
import ./sorter { RecordId, Sorter }

// Who a test is for, as she was when it began.
pub data Entrant { record: RecordId, name: Text }

pub fn Entrant.new(person: Sorter) -> Entrant {
  Entrant { record: person.record_id(), name: person.name }
}

// A test isn't kept if she was removed or started over while she took it.
pub type Filing = kept(Numbered) | not_kept(Exam)

// A finished test, and whose it is.
pub data Attempt { entrant: Entrant, filing: Filing }

// `kept` is what keeping the test gave back.
pub fn Attempt.new(entrant: Entrant, exam: Exam, kept: Numbered?) -> Attempt {
  Attempt { entrant, filing: if kept is some(own) { :kept(own) } else { :not_kept(exam) } }
}

pub fn Attempt.exam(self) -> Exam {
  match @filing {
    :kept(own) => own.exam
    :not_kept(exam) => exam
  }
}

// Whether it was kept, and has since been deleted or pushed out of a record that's still there.
pub fn Attempt.is_lost(self, crew: [Sorter]) -> Bool {
  :kept(own) = @filing else return false
  crew.any(it => it.record_id() == @entrant.record and it.results.has_lost(own.number))
}

pub data Sheet {
  name: Text,
  is_saved: Bool,
  number: Int?,
  results: Results,  // Her tests now, which give her standing.
  has_later_test: Bool,
}

// Only a later test takes away the line for the supervisor's signature.
pub fn Sheet.has_line_to_sign(self) -> Bool { not @has_later_test }

pub fn Sheet.new(attempt: Attempt, crew: [Sorter]) -> Sheet {
  spec record = attempt.entrant.record
  spec found = crew.first_where(it => it.id == record.sorter_id)

  // A kept test has a line to sign exactly when it's the last that she finished, and it's then the
  // test that her standing goes by.
  claim if found is some(her) and her.record_id() == record {
    every it in her.results.kept {
      if attempt.filing == :kept(it) {
        result.number == it.number
          and result.has_later_test == (it.number != her.results.finished)
          and result.has_line_to_sign() == (it.number == her.results.finished)
          and (result.has_later_test or result.results.latest == it.exam)
      }
    }
  }

  // Once she has been started over, every test that she has is a later one.
  claim if found is some(her) and her.record_id() != record {
    result.has_later_test == (her.results.latest is not none)
  }

  // The standing on it is never anybody else's.
  claim if found is some(her) {
    result.results == her.results
  } else {
    result.results.finished == 0
  }

  (entrant, filing) = (attempt.entrant, attempt.filing)
  person: read Sorter? = crew.first_where(it => it.id == entrant.record.sorter_id)
  results = person?.results else Results()
  is_saved = person?.record_id() == entrant.record
  number = if is_saved and filing is :kept(own) { own.number } else { none }
  Sheet {
    name: if is_saved and person is some(her) { her.name } else { entrant.name },
    is_saved,
    number,
    results,
    has_later_test: match number {
      some(own) => results.finished > own
      none => results.latest is not none  // It isn't among her tests, so any of those came after.
    },
  }
}
