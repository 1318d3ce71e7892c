import ./candidates { Candidate }
import ./grading { Fruit }
import ./old_saves { saved_without_numbers }
import ./samples { limits_of }

fn with_crew() -> Packhouse {
  var house = Packhouse()
  house.add(" Ana ", 1)
  house.add("Élan", 2)
  house
}

fn Packhouse.names(self) -> Text { @sorters.map(it => "{it.name}").join(", ") }

test "a name has to be new, and not blank or long" {
  var house = with_crew()
  expect house.add("  ", 1) fails :blank
  expect house.add("éLAN", 1) fails :taken
  expect house.add("a".repeat(21), 1) fails :too_long
  expect house.rename(1, "ana") fails :taken
  house.rename(2, "ANA")
  expect house.names() == "Guest, ANA, Élan"
}

test "removing the sorter at the belt hands it on, and the last one stays" {
  var house = with_crew()
  house.switch_to(3)
  house.remove(1)
  expect house.current().name == "Élan"
  house.remove(3)
  house.remove(2)
  expect house.names() == "Ana" and house.current().name == "Ana"
}

test "a removed sorter's id never reaches anybody else" {
  var house = with_crew()
  house.remove(3)
  house.add("Thandi", 3)
  before = house
  house.rename(3, "Zed")
  house.switch_to(3)
  house.remove(3)
  expect house == before
}

test "saved text reads back, unless it breaks a rule" {
  text = json.encode(with_crew())
  expect json.try_decode<Packhouse>(text) == with_crew()
  expect json.try_decode<Packhouse>(text.replace(`"at_belt":0`, `"at_belt":3`)) is none
  expect json.try_decode<Packhouse>(text.replace(`"export":30`, `"export":101`)) is none
  expect json.try_decode<Packhouse>(text.replace(`"id":3`, `"id":2`)) is none
  expect json.try_decode<Packhouse>(text.replace(`"next_id":4`, `"next_id":3`)) is none
  expect json.try_decode<Packhouse>(text.replace(`"pace":8`, `"pace":2`)) is none
  expect json.try_decode<Packhouse>(text.replace(`"pass_mark":80`, `"pass_mark":81`)) is none
}

fn Packhouse.tests_kept(self) -> List<Int> { @sorters.map(it => Int(it.results.kept.size)) }

test "a test goes on the record that it began with, or on none" {
  var house = with_crew()
  (ana, exam) = (house.sorters[1].record_id(), Candidate.right.sit())
  house.rename(2, "Anna")
  house.keep_exam(ana, exam)
  expect house.tests_kept() == [0, 1, 0]

  if each(false, true) { house.remove(2) } else { house.clear_record(2, 5) }
  house.add("Ana", 6)
  before = house
  house.keep_exam(ana, exam)
  expect house == before and house.tests_kept().sum() == 0
}

test "a deletion takes a test from the record that it names, and not its twin from another" {
  var house = with_crew()
  (ana, exam) = (house.sorters[1].record_id(), Candidate.right.sit())
  for owner in house.sorters.map(it => it.record_id()) { house.keep_exam(owner, exam) }

  first = house.current().results.kept[0]
  house.delete_exam(ana, first)
  expect house.tests_kept() == [1, 0, 1]
  expect json.try_decode<Packhouse>(json.encode(house)) == house

  house.clear_record(2, 5)
  house.keep_exam(house.sorters[1].record_id(), exam)
  house.delete_exam(ana, first)
  expect house.tests_kept() == [1, 1, 1]
}

test "a saved test reads back, unless it's short of an answer or misnumbered" {
  var house = with_crew()
  house.keep_exam(house.current().record_id(), Candidate.asleep.sit())
  text = json.encode(house)
  expect json.try_decode<Packhouse>(text) == house
  expect json.try_decode<Packhouse>(text.replace("[null,", "[")) is none
  expect json.try_decode<Packhouse>(text.replace(`"finished":1`, `"finished":0`)) is none
  expect json.try_decode<Packhouse>(text.replace(`"number":1`, `"number":2`)) is none
}

test "tests that were saved without their numbers get the ones that they had" {
  finished = each(0..=9)
  var house = Packhouse()
  house.add("Ana", 5)
  house.switch_to(2)
  for day in 1..=finished {
    house.keep_exam(house.current().record_id(), Candidate.all_in_local.sit(day: day))
  }

  expect json.try_decode<Packhouse>(saved_without_numbers(finished)) == house
}

test "forty full records with five tests each take well under a browser's 5 MB" {
  // Every figure is as long as it can be.
  (limits, seed) = (limits_of(250, 250), u32.max_value())
  fruit = Fruit { scar: 750, green: 750, shape: 750, seed }
  exam = Candidate.right.sit(settings: Settings { limits, pace: 15, pass_mark: 100 }, seed: seed)
  var house = Packhouse()
  for number in 10..50 {
    house.add("{"橙".repeat(18)}{number}", seed)
    owner = house.sorters[house.sorters.size - 1].record_id()
    for _ in 0..300 {
      house.record(
        owner.sorter_id,
        Judgement { fruit, chosen: :export, limits, took_ms: 3_600_000 },
        seed,
      )
    }

    for _ in 0..5 {
      house.keep_exam(owner, Exam { ..exam, answers: List.filled(78, some(:export)) })
    }
  }

  expect house.sorters[1..].all(it => it.history.size == 300 and it.results.kept.size == 5)
  expect json.encode(house).size < 3_500_000
}
