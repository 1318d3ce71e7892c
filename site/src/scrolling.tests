// Where the page is scrolled to, as screens open and while they stay.
import test_tabs { BrowserTab, css, open_tab, role, wait }
import ./page_helpers {
  house_after, is_in_sight, open_after, open_on, put_in, save_elsewhere, saved, scroll,
}
import ./rules/candidates { Candidate }
import ./rules/packhouse { Packhouse }
import ./rules/samples { judged, sharp_on_scars }
import ./rules/settings { Settings, usual_settings }

with test_tabs

const phone_height = 664

fn on_phone(tab: BrowserTab) -> BrowserTab {
  tab.resize(390, phone_height)
  tab
}

fn scrolled(tab: BrowserTab) -> F64 { -tab.bounding_box(css(".page")).y }

fn tap_at_foot(tab: BrowserTab, button: Str) {
  scroll(tab, 9000)
  expect scrolled(tab) > 0.0
  tab.click(button)
}

fn is_belt_in_sight(tab: BrowserTab) -> Bool {
  ["The orange to grade", "Export", "Local", "Juice"].all(it => is_in_sight(tab, it, phone_height))
}

test "on a phone, the belt opens with the whole orange and the bins in sight" {
  tab = on_phone(open_after([]))
  tab.click("See what those limits look like")
  tap_at_foot(tab, "Go to the belt")
  expect is_belt_in_sight(tab)
  tab.click(role(:tab, "Test"))
  tap_at_foot(tab, "Start")
  expect is_belt_in_sight(tab)
}

// Zola has drilled, and is listed last.
fn crew_of_thirteen() -> Packhouse {
  var house = house_after(sharp_on_scars)
  house.rename(1, "Zola")
  for number in 1..=12 { house.add("Sorter {number}", 5) }

  house.switch_to(2)
  house
}

test "from the end of a long crew, her drill and her report open at the top" {
  set_time_limit(120s)
  tab = on_phone(open_on(crew_of_thirteen()))
  tab.click(role(:tab, "Crew"))
  tap_at_foot(tab, "Drill Zola")
  expect is_belt_in_sight(tab)
  tab.click(role(:tab, "Crew"))
  tap_at_foot(tab, "Report for Zola")
  expect is_in_sight(tab, css("h2", text: "Report for Zola"), phone_height)

  scroll(tab, 200)
  put_in(open_tab("/"), "Export")
  expect tab.texts(css(".figures dd"))[0] == "31" and scrolled(tab) == 200.0
}

// Guest has drilled and has a test, Ana has joined her, and the window is too low for any screen.
fn low_window() -> BrowserTab {
  var house = house_after(sharp_on_scars)
  house.keep_exam(house.current().record_id(), Candidate.right.sit())
  house.add("Ana", 5)
  house.set_settings(Settings { ..usual_settings, pace: 3 })
  tab = open_on(house)
  tab.resize(390, 200)
  tab
}

// Unlike a click, this doesn't scroll to the button first.
fn press(tab: BrowserTab, button: Str) { tab.fire_event(button, "click") }

fn opens_at_top(tab: BrowserTab, open: fn()) -> Bool {
  scroll(tab, 9000)
  expect scrolled(tab) > 0.0
  open()
  wait(1s)
  scrolled(tab) == 0.0
}

test "whichever button opens a screen, a test, a result or a report, it opens at its top" {
  set_time_limit(180s)
  tab = low_window()
  for button in [
    "Limits", "Go to the belt", "Test", "Start", "Stop the test", "Report", "Open test 1",
    "Close the result", "See an example", "Back to my report", "Crew", "Report for Ana",
    "Guest is at the belt. Change sorter", "Report for Ana", "Go to the belt",
    "See what those limits look like", "Crew", "Drill Guest", "Crew", "Drill",
  ] {
    expect (button, opens_at_top(tab, () => press(tab, button))) == (button, true)
  }
}

test "so does one that opens by itself, or because another tab has taken away what was open" {
  set_time_limit(180s)
  tab = low_window()
  for button in ["Test", "Start"] { press(tab, button) }
  expect opens_at_top(tab, () => wait(79 * 3s)) and tab.is_visible("Test result for Guest")
  expect opens_at_top(tab, () => press(tab, "Close the result"))

  for button in ["Report", "Open test 1"] { press(tab, button) }
  var house = saved(tab)
  house.delete_exam(house.current().record_id(), copy house.current().results.kept[0])
  expect opens_at_top(tab, () => save_elsewhere(tab, house)) and tab.is_visible("Report for Guest")
  house.switch_to(2)
  expect opens_at_top(tab, () => save_elsewhere(tab, house)) and tab.is_visible("Report for Ana")
  expect opens_at_top(tab, () => tab.reload())
}

test "no screen is moved by another tab's save, and no belt by grading" {
  set_time_limit(180s)
  tab = low_window()
  for button in ["Limits", "Drill", "Crew", "Report", "Open test 1", "Test", "Start"] {
    press(tab, button)
    scroll(tab, 30)
    var house = saved(tab)
    (guest, pace) = (house.current().record_id(), house.settings().pace + 1)
    house.rename(1, "Guest {pace}")
    house.set_settings(Settings { ..usual_settings, pace })
    house.keep_exam(guest, Candidate.right.sit())
    if button is "Drill" | "Test" { house.switch_to(2) }
    if button is "Crew" | "Start" { house.switch_to(1) }
    save_elsewhere(tab, house)
    wait(1s)
    tab.press("1")
    wait(1s)
    expect (button, scrolled(tab)) == (button, 30.0)
  }

  expect saved(tab).sorters[1].graded == 1 and tab.is_visible("2 of 78")
}

test "reference oranges don't move the screen as they come, and the belt after them is in sight" {
  (tab, pixels) = (on_phone(open_after(judged(:scar, [20], :export))), each(30, 150))
  scroll(tab, pixels)
  save_elsewhere(tab, house_after(judged(:scar, [20, 24, 28, 40, 50, 60], :export)))
  wait(1s)
  expect tab.is_focused("Back to the belt") and scrolled(tab) == F64(pixels)
  tap_at_foot(tab, "Back to the belt")
  expect is_belt_in_sight(tab)
}
