import test_tabs { BrowserTab, css, open_tab, role }
import ../exam_helpers { KnownShuffler, ana_after, answer, shown_standing, start }
import ../examiner { Shuffler }
import ../page_helpers { house_after, open_after, open_on, open_on_text, put_in, saved }
import ../rules/candidates { Candidate }
import ../rules/old_saves { saved_without_tests }
import ../rules/packhouse { Packhouse }
import ../rules/samples { limits_of, sharp_on_scars }
import ../rules/settings { Settings, usual_settings }

with test_tabs

// Guest has graded thirty oranges, and Ana none.
fn open_crew() -> BrowserTab {
  tab = open_after(sharp_on_scars)
  tab.click("Crew")
  tab.click("Add a sorter")
  tab.type("Name", "Ana")
  tab.press("enter")
  tab
}

fn counts(tab: BrowserTab) -> List<Text> { saved(tab).sorters.map(it => "{it.name} {it.graded}") }

test "the table sums up each sorter" {
  expect open_crew().texts(css("tbody tr")) == [
    "Ana 0 – 0 of 6 Nothing so far Not tested Drill Report",
    "Guest At the belt 30 55% 2 of 6 Too strict on scars, at the export line Too lenient on scars, at the local line Not tested Drill Report",
  ]
}

test "each sorter's choices go on her own record" {
  tab = open_crew()
  tab.click("Drill Ana")
  expect tab.is_visible("Where do you draw the line?")
  put_in(tab, "Juice")
  expect counts(tab) == ["Guest 30", "Ana 1"]
  tab.click("Ana is at the belt. Change sorter")
  tab.click("Report for Guest")
  expect tab.texts(css(".figures dd"))[0] == "30"
}

test "a bad name is explained and kept to be mended, and a canceled one changes nothing" {
  tab = open_crew()
  tab.click("More for Guest")
  tab.click("Rename")
  expect tab.value("Name") == "Guest"
  for (name, why) in [
    (" ", "Type a name first."),
    ("ana", "already has that name"),
    ("Wolfeschlegelsteinhausen", "20 letters"),
  ] {
    tab.type("Name", name)
    tab.click("Save")
    expect tab.has_text(css("dialog [role=alert]"), why) and tab.value("Name") == name
  }

  tab.type("Name", "Bo")
  tab.click("Save")
  tab.click("Add a sorter")
  tab.type("Name", "Cy")
  tab.press("escape")
  expect counts(tab) == ["Bo 30", "Ana 0"]
}

test "starting over and removing both ask first, and the last sorter stays" {
  tab = open_crew()
  tab.click("More for Guest")
  tab.click("Start over")
  expect tab.is_visible("The record of 30 oranges will be lost for good.")
  tab.press("escape")
  expect counts(tab) == ["Guest 30", "Ana 0"]

  tab.click("More for Guest")
  tab.click("Start over")
  tab.click("Erase the record")
  expect counts(tab) == ["Guest 0", "Ana 0"]

  tab.click("More for Guest")
  tab.click("Remove")
  tab.click("Remove the sorter")
  expect counts(tab) == ["Ana 0"] and tab.is_visible("Ana is at the belt. Change sorter")
  tab.click("More for Ana")
  expect tab.is_disabled("Remove")
}

test "what's done to someone who isn't at the belt leaves the one who is alone" {
  tab = open_crew()
  tab.click("Drill Ana")
  put_in(tab, "Juice")
  tab.click("Crew")
  tab.click("Drill Guest")
  tab.click("Crew")
  guest = saved(tab).current()

  tab.click("More for Ana")
  tab.click("Rename")
  tab.type("Name", "Bo")
  tab.click("Save")
  expect counts(tab) == ["Guest 30", "Bo 1"]

  tab.click("More for Bo")
  tab.click("Start over")
  tab.click("Erase the record")
  expect counts(tab) == ["Guest 30", "Bo 0"]

  tab.click("More for Bo")
  tab.click("Remove")
  tab.click("Remove the sorter")
  expect saved(tab).sorters == [guest]
}

test "if two tabs remove the same sorter, nobody else goes" {
  one = open_crew()
  other = open_tab("/")
  other.click("Crew")
  for tab in [one, other] {
    tab.click("More for Guest")
    tab.click("Remove")
  }

  one.click("Remove the sorter")
  one.click("Add a sorter")
  one.type("Name", "Bo")
  one.click("Save")
  other.click("Remove the sorter")
  expect counts(one) == ["Ana 0", "Bo 0"]
}

test "a look at Ana's report in another tab doesn't put Guest's choices on her record" {
  (supervisor, sorter) = (open_crew(), open_tab("/"))
  supervisor.click("Report for Ana")
  put_in(sorter, "Juice")
  expect counts(sorter) == ["Guest 31", "Ana 0"]
}

test "just looking, at anybody or at any screen, changes nothing that's saved" {
  tab = open_crew()
  if each(false, true) { tab.click("Drill Ana") }
  before = saved(tab)
  for look in [
    "Report for Ana",
    "Report for Guest",
    "More for Ana",
    "More for Guest",
    "Add a sorter",
    role(:tab, "Test"),
    role(:tab, "Report"),
    role(:tab, "Limits"),
    role(:tab, "Drill"),
  ] {
    tab.click(role(:tab, "Crew"))
    tab.click(look)
    tab.press("escape")
    expect saved(tab) == before
  }
}

test "somebody else's report says who has the belt, and lasts until another screen is shown" {
  tab = open_crew()
  tab.click("Report for Ana")
  expect tab.texts(css(".screen h2")) == ["Report for Ana"]
  expect tab.is_visible("Guest is still at the belt.")
  tab.click(role(:tab, "Limits"))
  tab.click(role(:tab, "Report"))
  expect tab.is_visible("Report for Guest") and not tab.is_visible("Guest is still at the belt.")

  // Her empty report invites her to the belt, so that button does hand it over.
  tab.click(role(:tab, "Crew"))
  tab.click("Report for Ana")
  tab.click("Go to the belt")
  put_in(tab, "Juice")
  expect counts(tab) == ["Guest 30", "Ana 1"]
}

test "the table gives each sorter her own standing, and removing her says that her tests go" {
  var house = ana_after([Candidate.right.sit(), Candidate.asleep.sit(day: 2)])
  for (name, pace) in [("Bo", 8), ("Cy", 9)] {
    house.add(name, 1)
    exam = Candidate.right.sit(settings: Settings { ..usual_settings, pace }, day: pace)
    house.keep_exam(house.sorters[house.sorters.size - 1].record_id(), exam)
  }

  tab = open_on(house)
  tab.click("Crew")
  expect tab.texts(css(".standing")) == [
    "Not passed Tested Mar 2, 2027",
    "Signed off Tested Mar 8, 2027",
    "Retest due Tested Mar 9, 2027 The pace has gone from 9 to 8 seconds.",
    "Not tested",
  ]
  (panel, menu) = (tab.bounding_box(css(".crew")), tab.bounding_box("More for Ana"))
  expect menu.x + menu.width <= panel.x + panel.width
  tab.resize(360, 640)
  expect not tab.overflows_horizontally(css("html"))

  // Somebody else's report has her tests, and not those of the sorter at the belt.
  tab.click("Report for Bo")
  expect shown_standing(tab) == "Signed off Tested Mar 8, 2027"
  tab.click("Open test 1")
  expect tab.is_visible("Test result for Bo") and tab.is_visible("Finished on Mar 8, 2027")

  tab.click(role(:tab, "Crew"))
  tab.click("More for Ana")
  tab.click("Remove")
  expect tab.is_visible("The record of 0 oranges and 2 tests will be lost for good.")
}

test "the crew can be sorted by the labels of their standings" {
  var house = ana_after([Candidate.right.sit()])
  slower = Settings { ..usual_settings, pace: 9 }
  for (name, exam) in [
    ("Bo", Candidate.right.sit(settings: slower)),
    ("Cy", Candidate.asleep.sit()),
  ] {
    house.add(name, 1)
    house.keep_exam(house.sorters[house.sorters.size - 1].record_id(), exam)
  }

  tab = open_on(house)
  tab.click("Crew")
  expect tab.texts(css(".standing .tag"))
    == ["Signed off", "Retest due", "Not passed", "Not tested"]
  for order in ["Cy, Guest, Bo, Ana", "Ana, Bo, Guest, Cy"] {
    tab.click(css("th button", showing: "Standing"))
    expect tab.texts(css("tbody strong")).join(", ") == order
  }
}

// Guest has faults to work on, and the others have the widest name and the longest standing.
fn wide_crew() -> Packhouse {
  var house = house_after(sharp_on_scars)
  for name in ["Ana", "W".repeat(20)] {
    house.add(name, 1)
    exam = Candidate.right.sit(
      settings: Settings { ..usual_settings, limits: limits_of(50, 200) },
      day: 28,
    )
    house.keep_exam(house.sorters[house.sorters.size - 1].record_id(), exam)
  }

  house
}

test "at 1024 and 1280 pixels, every heading and button shows whole, however it's sorted" {
  set_time_limit(120s)
  tab = open_on(wide_crew())
  tab.click("Crew")
  tab.resize(each(1024, 1280), 800)
  for column in 1..=6 {
    heading = "th:nth-child({column})"
    if tab.count(css("{heading} button")) > 0 { tab.click(css("{heading} button")) }
    expect not tab.overflows_horizontally(css(heading))
    expect not tab.overflows_horizontally(css("{heading} span:not(:has(*))"))
    expect not tab.overflows_horizontally(css(".fitted"))
  }

  table = tab.bounding_box(css(".fitted"))
  buttons = tab.bounding_boxes(css(".actions > button"))
  expect buttons.size == 9 and buttons.all(it => it.x + it.width <= table.x + table.width)
  expect not tab.overflows_horizontally(css("html"))
}

test "an old crew opens untested, and someone who has only been tested can be started over"
    with Shuffler = KnownShuffler {} {
  set_time_limit(180s)
  tab = open_on_text(saved_without_tests)
  tab.click("Crew")
  ana = saved(tab).sorters[1]
  expect counts(tab) == ["Guest 0", "Ana 1"] and ana.history.map(it => it.fruit.scar) == [40]
  expect shown_standing(tab) == "Not tested | Not tested"
    and saved(tab).settings() == usual_settings
  tab.click("More for Guest")
  expect tab.is_disabled("Start over")
  tab.press("escape")

  start(tab)
  answer(tab, :right)
  tab.click("Crew")
  for button in ["Cancel", "Erase the record"] {
    expect shown_standing(tab) == "Not tested | Signed off Tested Mar 1, 2027"
    tab.click("More for Guest")
    tab.click("Start over")
    expect tab.is_visible("The record of 0 oranges and 1 test will be lost for good.")
    tab.click(button)
  }

  expect shown_standing(tab) == "Not tested | Not tested" and saved(tab).sorters[1] == ana

  // Her result has gone from the Test screen too.
  tab.click(role(:tab, "Test"))
  expect tab.is_visible("Test for Guest")
}
