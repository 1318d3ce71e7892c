fn with_crew() -> Packhouse {
  var house = Packhouse()
  house.add(" Ana ", 1)
  house.add("Élan", 2)
  house
}

fn Packhouse.names(self) -> Text { @sorters.map(it => "{it.name}").join(", ") }

test "a name has to be new, and not blank or long" {
  var house = with_crew()
  expect house.add("  ", 1) fails :blank
  expect house.add("éLAN", 1) fails :taken
  expect house.add("a".repeat(21), 1) fails :too_long
  expect house.rename(1, "ana") fails :taken
  house.rename(2, "ANA")
  expect house.names() == "Guest, ANA, Élan"
}

test "removing the sorter at the belt hands it on, and the last one stays" {
  var house = with_crew()
  house.switch_to(3)
  house.remove(1)
  expect house.current().name == "Élan"
  house.remove(3)
  house.remove(2)
  expect house.names() == "Ana" and house.current().name == "Ana"
}

test "a removed sorter's id never reaches anybody else" {
  var house = with_crew()
  house.remove(3)
  house.add("Thandi", 3)
  before = house
  house.rename(3, "Zed")
  house.switch_to(3)
  house.remove(3)
  expect house == before
}

test "saved text reads back, unless it breaks a rule" {
  text = json.encode(with_crew())
  expect json.try_decode<Packhouse>(text) == with_crew()
  expect json.try_decode<Packhouse>(text.replace(`"at_belt":0`, `"at_belt":3`)) is none
  expect json.try_decode<Packhouse>(text.replace(`"export":30`, `"export":101`)) is none
  expect json.try_decode<Packhouse>(text.replace(`"id":3`, `"id":2`)) is none
  expect json.try_decode<Packhouse>(text.replace(`"next_id":4`, `"next_id":3`)) is none
  expect json.try_decode<Packhouse>(text.replace(`"pace":8`, `"pace":2`)) is none
  expect json.try_decode<Packhouse>(text.replace(`"pass_mark":80`, `"pass_mark":81`)) is none
}
