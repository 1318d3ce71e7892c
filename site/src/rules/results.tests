import ./candidates { Candidate }

// She takes a test each day, so its number is its day.
fn kept_after(count: Size) -> List<Int> {
  var results = Results()
  for day in 1..=count { results.add(Candidate.right.sit(day: day)) }

  expect results.kept.all(it => it.number == it.exam.finished_on.day)
  results.kept.reversed().map(it => it.number)
}

test kept_after {
  0 => []
  1 => [1]
  5 => [5, 4, 3, 2, 1]
  6 => [6, 5, 4, 3, 1]
  7 => [7, 6, 5, 4, 1]
}
