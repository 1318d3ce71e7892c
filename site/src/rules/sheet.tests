import ./candidates { Candidate }
import ./packhouse { Packhouse }

type Happening = renamed | retested | deleted | started_over | removed

// Ana has begun her first test. What its sheet says, after these before its end and these after.
fn sheet_after(during: [Happening], since: [Happening]) -> Text {
  var house = Packhouse()
  house.add("Ana", 5)
  (entrant, exam) = (Entrant(house.sorters[1]), Candidate.right.sit())
  for it in during { house.undergo(it) }

  attempt = Attempt(entrant, exam, house.keep_exam(entrant.record, exam))
  for it in since { house.undergo(it) }

  if attempt.is_lost(house.sorters) { return "lost" }
  sheet = Sheet(attempt, house.sorters)
  number = sheet.number.map(it => "test {it}") else "no number"
  ending = if sheet.has_line_to_sign() { "to sign" } else { "later test" }
  "{sheet.name}, {if sheet.is_saved { "saved" } else { "not saved" }}, {number}, {ending}"
}

fn Packhouse.undergo(edit self, happening: Happening) {
  ana = @sorters[1]
  match happening {
    :renamed => @rename(2, "Anna")
    :retested => @keep_exam(ana.record_id(), Candidate.asleep.sit())
    :deleted => @delete_exam(ana.record_id(), ana.results.kept[ana.results.kept.size - 1])
    :started_over => @clear_record(2, 9)
    :removed => @remove(2)
  }
}

test sheet_after {
  [], []                         => "Ana, saved, test 1, to sign"
  [:renamed], []                 => "Anna, saved, test 1, to sign"
  [:retested], []                => "Ana, saved, test 2, to sign"
  [], [:retested]                => "Ana, saved, test 1, later test"
  [], [:retested, :deleted]      => "Ana, saved, test 1, later test"
  [], [:deleted]                 => "lost"
  [:removed], []                 => "Ana, not saved, no number, to sign"
  [], [:retested, :removed]      => "Ana, not saved, no number, to sign"
  [:started_over], [:renamed]    => "Ana, not saved, no number, to sign"
  [], [:started_over]            => "Ana, not saved, no number, to sign"
  [], [:started_over, :retested] => "Ana, not saved, no number, later test"
  [:started_over, :retested], [] => "Ana, not saved, no number, later test"
}
