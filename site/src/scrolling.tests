// Where the page is scrolled to, as screens open and while they stay.
import test_tabs { BrowserTab, css, open_tab, role }
import ./drills { house_after, is_in_sight, open_after, open_on, put_in, scroll }
import ./rules/packhouse { Packhouse }
import ./rules/samples { sharp_on_scars }

with test_tabs

const phone_height = 664

fn on_phone(tab: BrowserTab) -> BrowserTab {
  tab.resize(390, phone_height)
  tab
}

fn scrolled(tab: BrowserTab) -> F64 { -tab.bounding_box(css(".page")).y }

fn tap_at_foot(tab: BrowserTab, button: Str) {
  scroll(tab, 9000)
  expect scrolled(tab) > 0.0
  tab.click(button)
}

fn is_belt_in_sight(tab: BrowserTab) -> Bool {
  ["The orange to grade", "Export", "Local", "Juice"].all(it => is_in_sight(tab, it, phone_height))
}

test "on a phone, the belt opens with the whole orange and the bins in sight" {
  tab = on_phone(open_after([]))
  tab.click("See what those limits look like")
  tap_at_foot(tab, "Go to the belt")
  expect is_belt_in_sight(tab)
  tab.click(role(:tab, "Test"))
  tap_at_foot(tab, "Start")
  expect is_belt_in_sight(tab)
}

// Zola has drilled, and is listed last.
fn crew_of_thirteen() -> Packhouse {
  var house = house_after(sharp_on_scars)
  house.rename(1, "Zola")
  for number in 1..=12 { house.add("Sorter {number}", 5) }

  house.switch_to(2)
  house
}

test "from the end of a long crew, her drill and her report open at the top" {
  set_time_limit(120s)
  tab = on_phone(open_on(crew_of_thirteen()))
  tab.click(role(:tab, "Crew"))
  tap_at_foot(tab, "Drill Zola")
  expect is_belt_in_sight(tab)
  tab.click(role(:tab, "Crew"))
  tap_at_foot(tab, "Report for Zola")
  expect is_in_sight(tab, css("h2", text: "Report for Zola"), phone_height)

  scroll(tab, 200)
  put_in(open_tab("/"), "Export")
  expect tab.texts(css(".figures dd"))[0] == "31" and scrolled(tab) == 200.0
}
