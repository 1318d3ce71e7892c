import ./candidates { Candidate }

type Step = finish | delete(number: Int)

// Each test is finished on the day of its number.
fn list_after(steps: [Step]) -> List<Int> {
  var results = Results()
  for step in steps {
    match step {
      :finish => results.add(Candidate.right.sit(day: results.finished + 1))
      :delete(number) => results.delete(Numbered { number, exam: Candidate.right.sit(day: number) })
    }
  }

  expect results.kept.all(it => it.number == it.exam.finished_on.day)
  results.kept.reversed().map(it => it.number)
}

fn finish(count: Size) -> List<Step> { List.filled(count, :finish) }

test "her first test is kept, and her latest four" {
  expect list_after([]) == [] and list_after(finish(1)) == [1]
  expect list_after(finish(5)) == [5, 4, 3, 2, 1]
  expect list_after(finish(6)) == [6, 5, 4, 3, 1]
  expect list_after(finish(7)) == [7, 6, 5, 4, 1]
}

test "once test 1 is deleted, no other takes its place as the one that's never pushed out" {
  without_first = finish(2) + [:delete(1)]
  expect list_after(without_first) == [2]
  expect list_after(without_first + finish(3)) == [5, 4, 3, 2]
  expect list_after(without_first + finish(4)) == [6, 5, 4, 3]
}

test "a deleted test still counts, for her next number and among her latest four" {
  expect list_after(finish(1) + [:delete(1)] + finish(1)) == [2]
  expect list_after(finish(3) + [:delete(3)] + finish(1)) == [4, 2, 1]
  expect list_after(finish(7) + [:delete(5)] + finish(1)) == [8, 7, 6, 1]
}

type Day = Int where 1 <= it <= 12

// A none finishes a test, and a number deletes that one.
test "the list matches a model that forgets nothing" (drawn: List<Day?>) {
  var steps = List<Step>(), finished = 0, deleted = List<Int>()
  for choice in drawn {
    if choice is some(number) {
      steps.push(:delete(number))
      if number <= finished { deleted.push(number) }
    } else if finished < 31 {
      steps.push(:finish)
      finished += 1
    }
  }

  expected = List
    .filled_by(finished, later => finished - later)
    .filter(number => not deleted.has(number) and (number == 1 or number + 4 > finished))
  expect list_after(steps) == expected
}
